// Helpers that print a database as GNU make 4.3 does, less the lines that say nothing of the build.

// What make says of a file's time.
pub table Seen | note: Str {
  unchecked    | "Modification time never checked."
  missing      | "File does not exist."
  found        | "Last modified 2027-01-08 16:17:19.592843629"
}

pub data Entry {
  rule: Text,
  recipe: Text? = none,
  seen: Seen = :missing,
  is_target: Bool = true,
  is_phony: Bool = false,
  is_intermediate: Bool = false,
  is_built_in: Bool = false,
  is_updated: Bool = true,
  is_put_off: Bool = false,
  also_makes: Text = "",
  variables: List<Text> = [],  // the target's own, each as in `a.o: CFLAGS += -O2`
}

pub fn rule(line: Str, recipe: Str = "cc") -> Entry {
  Entry { rule: line, recipe, is_put_off: true }
}

pub fn source(name: Str) -> Entry { Entry { rule: "{name}:", is_target: false, seen: :found } }

pub fn phony(line: Str) -> Entry { Entry { rule: line, is_phony: true } }

pub fn intermediate(line: Str) -> Entry { Entry { ..rule(line), is_intermediate: true } }

// A file that make has matched with one of its own rules.
pub fn built_in(line: Str) -> Entry { Entry { ..rule(line), is_built_in: true } }

// The same entry if make never gets to it.
pub fn Entry.unreached(self) -> Entry {
  Entry {
    ..self,
    is_updated: false,
    is_put_off: false,
    seen: if @is_phony { :missing } else { :unchecked },
  }
}

const variable_stats =
  "# variable set hash-table stats:\n# Load=0/32=0%, Rehash=0, Collisions=0/3=0%\n"

// These two are printed as make sets them itself.
pub fn own_folder(path: Str) -> Text { "# makefile\nCURDIR := {path}" }

pub fn own_goals(names: Str) -> Text { "# default\nMAKECMDGOALS := {names}" }

// A variable is from the Makefile, unless it begins with an origin of its own.
fn with_origins(variables: [Text]) -> Text {
  variables
    .map(each => match each.cut('\n').0 {
      "# makefile" | "# default" => "{each}\n"
      else => "# makefile (from 'Makefile', line 1)\n{each}\n"
    })
    .join("")
}

pub fn Entry.printed(self) -> Text {
  var text = "\n{with_origins(@variables)}"
  if not @is_target { text.add("# Not a target:\n") }
  text.add("{@rule}\n")
  if @is_phony { text.add("#  Phony target (prerequisite of .PHONY).\n") }

  is_searched = (@recipe is none or @is_built_in) and not @is_phony and @seen is not :unchecked
  text.add("#  Implicit rule search has {if is_searched { "" } else { "not " }}been done.\n")
  if @is_intermediate { text.add("#  File is an intermediate prerequisite.\n") }
  if @also_makes != "" { text.add("#  Also makes: {@also_makes}\n") }
  text.add("#  {@seen.note}\n#  File has {if @is_updated { "" } else { "not " }}been updated.\n")
  if @is_put_off { text.add("#  Needs to be updated (-q is set).\n") }
  if not @variables.is_empty() { text.add(variable_stats) }
  if @recipe is some(lines) {
    origin = if @is_built_in { "built-in" } else { "from 'Makefile', line 2" }
    text.add("#  recipe to execute ({origin}):\n\t{lines}\n")
  }

  text
}

pub const no_search_paths =
  "# No 'vpath' search paths.\n\n# No general ('VPATH' variable) search path."

pub fn database(variables: [Text], entries: [Entry], search_paths: Str = no_search_paths) -> Text {
  """
    # GNU Make 4.3
    # There is NO WARRANTY, to the extent permitted by law.

    # Make data base, printed on Fri Jan  8 16:17:19 2027

    # Variables

    {with_origins(variables)}{variable_stats}
    # Pattern-specific Variable Values

    # No pattern-specific variable values.

    # Directories

    # Implicit Rules

    %.o: %.c
    #  recipe to execute (built-in):
    \tcc -c $<

    # 1 implicit rules, 0 (0.0%) terminal.
    # Files
    {entries.map(entry => entry.printed()).join("")}
    # files hash-table stats:
    # Load=16/1024=2%, Rehash=0, Collisions=0/50=0%
    # VPATH Search Paths

    {search_paths}

    # Finished Make data base on Fri Jan  8 16:17:19 2027


    """
}

// A database of `make -pqk` in the folder of the tests' disk, with a default goal.
pub fn for_goal(goal: Str, entries: [Entry]) -> Text {
  database(["MAKEFLAGS = kpq", own_folder("/here"), ".DEFAULT_GOAL := {goal}"], entries)
}
