// A project and what the coming builds will do with it, which is all that the diagnosis reads.
import ./build { Step }
import ./project { File, Id }
import ./times { Time }

pub data Forecast { files: [File], now: Time, first: List<Step> }

pub fn Forecast.new(files: [File], now: Time) -> Forecast {
  Forecast { files, now, first: build.predict(files, files.map(file => file.modified()), now) }
}
