# Reviews

## 2027-01-08, at 7898c9c

I compared about 19,000 random Makefiles' surveys with what GNU make 4.3 then built. They had VPATH, GPATH,
patterns, intermediate files, `.EXTRA_PREREQS`, `.SECONDARY:` and `-j`. The differences that I looked at were
all in README.md's limits, or are below. On 15,000 random trees with links, circles, ties and second names, nothing
panicked, and `--accept` removed only its own roots and changed no section but those on rebuilds. By hand I tried
sub-makes, pipes, input that's cut short or given twice, nested projects, odd names and dates, and large graphs.

Below, "the survey" is `LC_ALL=C make -pqk | skew --make -`. A recipe on its own line begins with a tab.

### Bugs

**1. An endless rebuild is called a single one, by every survey.** main.c and config.h are older than main.o.

    .PHONY: dirs
    main.o: main.c headers ; touch $@
    headers: config.h | dirs
    dirs: ; mkdir -p out

- Right: `headers` never appears, so make rebuilds main.o every time, as it did in three builds. Without `| dirs`
  the survey says so, and exits with 1. README.md allows one wrong prediction here, but says that "a survey after
  that build says so".
- Seen: "No trouble found.", exit 0, and both files under REBUILT ONCE, AS USUAL, before those builds and after.
  It's the same with `headers: config.h | version.h`, where version.h depends on an accepted `FORCE`.
- With `headers: gen.h`, where gen.h is made from a future file, main.o's rebuilds are said to expire at that
  date, even after a build. Make went on rebuilding it after the date, against rule 5.

**2. A Makefile that sets MAKECMDGOALS is surveyed in part.** key.pem is an hour ahead, and the rest is up to date.

    MAKECMDGOALS ?= all
    .PHONY: release all
    release: all fw.sig
    all: fw.elf
    fw.elf: main.c ; touch $@
    fw.sig: key.pem ; touch $@

- Right: name key.pem, or refuse the database (rules 3 and 8). Make's goal is `release`, whatever the variable
  holds, and it rebuilt fw.sig every time.
- Seen: "For make's goals: all", "No trouble found.", exit 0.
- Likewise, with `CURDIR := $(abspath $(dir $(lastword $(MAKEFILE_LIST))))` and `make -f ../Makefile` in build/,
  a future build/main.o was called missing, with "No trouble found." and exit 0.

**3. A command that follows a continued comment is overlooked, so a healthy build is accused.** Neither file exists.

    fw: v.h ; touch $@
    v.h:
    	@# the build number \
    	echo 1 > $@

- Right: both are built once (rule 3). The shell ends a comment at the newline, so make wrote v.h, and then had
  nothing to do.
- Seen: v.h is a root that "never appears", fw is REBUILT BY EVERY BUILD, and the exit code is 1.

### For the owner to decide

README.md doesn't mention these:
- **The make command that it recommends can spoil an output.** Even `-q` carries out a recipe's `$(file >…)`. Take
  a link.ld that's out of date, whose recipe is `$(file >$@,header)` and then `cat $< >> $@`. After the survey it
  held only the header, the report said "No trouble found.", and make called it up to date.
- **If the top make is killed,** as by `timeout`, a sub-make's database is surveyed in its place. That gave exit 0
  for a tree with a future source. The only sign was the line of goals.
- **A project inside another** has its lists read from the outer folder. With `main.o: main.c` in both main.d and
  drv/main.d, `skew .` missed a future drv/main.o, and exited with 0.
- **A header that was removed properly,** along with its `#include`, under `gcc -MMD -MP`, is said to cause rebuilds
  that never expire. One build rewrites the list and ends them. Until then, the check before a release fails.
- **An intermediate file that make deletes** is listed as rebuilt once if its user is missing, though make remakes
  it each time that it rebuilds that user.
- **`-C a -C b`** surveys b without a word, where make would go to a/b.
- **Some large databases are costly.** Under `.SECONDARY:`, 200 programs that need a deleted library of 5,000 deleted
  objects, with 200 headers each, took 3.9 GB. That's a million dependencies, for which README.md gives 115 MB.
  20,000 old objects in the last of 200 VPATH folders took 67 s, where make took 3 s.

These are known limits. I tried each, and each gives exit 0 for a tree that isn't healthy, which matters more now
that the exit code is a check before a release:
- An edit that a future output hid, once the output's date has passed.
- A future source in a sub-make's folder, also behind `drv/x.o: FORCE` with `--accept FORCE`.
- A missing `include board.mk` that no rule makes, and a circle that make has dropped.
- An input whose recipe is only `@echo done`, and a hard link that stays older than an input. Both rebuild forever.
- A tie between main.o and main.c, if main.o also uses a header that an accepted `FORCE` recipe leaves unchanged.

One goes the other way: a healthy build exited with 1 because two quick recipes ended in one tick of the clock.
