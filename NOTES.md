# Notes

## Rules that must always hold
1. Nothing of mine is built, written or touched.
2. Every rebuild that's predicted comes with a chain of real times, or a missing file, and every problem is traced
   to a file that the report names as a root.
3. No rebuild is overlooked, and a healthy build is never accused, within README.md's limits and the assumptions
   below. With a database, that's for make's goals, and apart from the files passed over. The endless rebuilds that
   I've accepted aren't listed.
4. An output dated in the future is reported as able to hide edits, and so is everything made from it.
5. I'm never told that a problem expires sooner than it does.
6. Nothing is guessed at or surveyed in part. A list or a database that can't be understood, or a file that can't be
   examined, ends the survey. Otherwise no dependency that the goals need is lost, and none is invented.
7. Accepting a target changes what I'm shown, never what make is predicted to do.
8. I'm never told to remove a future file that has no inputs.

## Other rules
SPEC.md and README.md give the rest.

Assumptions:
- The rules name every input, and a missing one that no rule makes stops its outputs from being built.
- Make looks at a link before it rebuilds the link's target, rebuilds that target after the link's other
  inputs, and builds an output before anything that uses it by another name.

Lists:
- They may have continued lines, comments, make's escapes, several targets, order-only inputs,
  recipes and `.PHONY`. Rules for one target add up, across lists.
- Lists that name no outputs are refused. So are these, with their line:
  - Variables, patterns, `*`, `?`, `[`, a leading `~` or `-l`, directives, `::` and archive members (any name that
    ends with `)`).
  - Special targets that change when make rebuilds, such as `.SECONDARY`, suffix rules such as `.c.o:`, and a
    `.SUFFIXES` that adds to make's own suffixes.
  - What make reads erratically: a name that ends with a space, a backslash before a tab, `;`, `|` or `&:` or as a
    list's last byte, and a stray carriage return, form feed or vertical tab.
- A link to a folder that isn't searched is named once, by its first path, and the names are sorted by
  their bytes. A link that can't be followed, as for lack of permission, is named too, but not one that
  dangles or loops. If the lists that were read name no outputs, there's no report to name them in.
- `-C` doesn't apply to the paths of the lists themselves.

Databases (`--make`):
- One that's the value of a variable isn't counted. If make's banner follows the last one in English, there's a
  later one that's cut short or in another language, and the text is refused.
- Variables are never rules. Names have no escapes, and none of the refusals for lists applies to them.
- The goals are MAKECMDGOALS, or else .DEFAULT_GOAL. In that, `$(NAME)` is expanded, and anything harder
  is refused. Goals that need no outputs are still surveyed.
- MAKECMDGOALS or CURDIR counts as set by something else even if that value is empty or the same as make's. An
  assignment that make ignores, or that's only for some targets, doesn't count.
- The goals come first, then the makefiles, each with what it needs in the order that make reaches it. That includes
  a missing makefile that make tried to remake. Make has reached a file once it has looked at it and chosen its
  rule. Nothing else is counted or refused, unless the text itself can't be understood, as with a name that holds
  a newline.
- A target also has the inputs of the others that its recipe makes, by `&:` or by a pattern, as in make.
- A file that only has `.DEFAULT`'s recipe is an output, unless it's dated ahead. Then it's an input to touch.
- A file with a built-in recipe is an output if it has any input, even an order-only one. But built-in rules that
  lead only through missing intermediate files to no input leave it a source, and those files aren't counted.
- An input that's handed on by a file that's passed over is order-only if either dependency was. A makefile is never
  passed over, and a phony user doesn't count as existing. Any other intermediate file is treated like any file.
- A file that make found through VPATH is surveyed where it was found. But if the next build remakes it,
  it counts as missing from the build's own folder, since make writes it there. The targets of one recipe
  are each found and judged by themselves.

Recipes and circles:
- A line of a recipe is a command unless it's blank, a comment, `:` or `true`, and nothing more is read from it. A
  comment ends at the newline even if it's continued, and what follows is judged the same way. But there a leading
  `@`, `+` or `-` goes to the shell, and so makes it a command.
- A target with no inputs and no command, as `-MP` writes, isn't an output. If it's missing, what
  depends on it is rebuilt forever, as is what depends on a phony target.
- A missing target with inputs never appears if it's given a recipe, after `;` or a tab, and no rule gives it a
  command, unless it can't be built or an input is trusted to write it. It's then reported like a missing
  `FORCE: ;`, but counts among the outputs. So it's only a root if a real output depends on it, directly or through
  others like it.
- The dependency that closes a circle is named as a root, and then counts only for what's able to hide edits, and
  for whether an output has inputs. Circles are entered in the order that the rules give. Make may drop another
  dependency, or none if the circle goes through a second name for a file, and then it rebuilds them forever.

Files:
- Links are followed. A dangling link, a loop of links or a name that's too long counts as missing.
  Any other failure to examine a file, such as a lack of permission, ends the survey.
- A second name isn't trouble, and the rules of a file's names add up. It's shown by its first name as an
  output, or else by its first name. But an output that's a link stays apart from its target, and an
  input stands for the last output that it leads through or to.
- An output that's a symbolic link to one of its inputs keeps that input's time when it's remade.
  That input counts as an ordinary one even if it's order-only. Make then leaves the link's own recipe
  alone when the input is rebuilt, and may rebuild the link's users a build late, or by every other build.
- A link's target also counts as its input if the link's own modification time is later than, or ties with, an
  ordinary input that's newer than that target. If no rule names the target, it's shown by its absolute path, and
  isn't counted among the files. If it's made from the link in turn, or can't be built, its present time is taken
  to last.
- Any other output that's a link is an ordinary one. If it leads to another output that can be built, what
  uses the link uses that output too.
- The kernel may update the access times of the lists, folders and links that are read.

Findings:
- A time is in the future if it's later than now by any amount. Times are shown in UTC.
- Make reads a time before 1970, or after 2514-05-30, as that day in 2514. So does the survey, which
  shows both.
- A time with no fraction counts as rounded down. An output that's left alone ties with an input that has the same
  time, or a rounded time in the same second. A file never ties with itself under another name.
- An edit has been hidden if an input was modified after its output's change time (ctime), yet the output is left
  alone. That's still found after the output's future date has passed. An input's date doesn't count for this if
  it's ahead of the clock or of its own change time. A change time is only ever proof, and never raises a suspicion.
- The heading for future outputs with no ordinary inputs comes just after that of the other future outputs, and the
  two stand where the most blamed of them all would. An output isn't its own input for this, and a file that's
  passed over only counts by its own inputs.
- An expiry is rounded up to a whole second, and the wait for it to its two largest units. The first
  build after it is the last to show the problem. It takes it that a build runs after each future date.
  An output that can't be built stays that way, whatever expiry its other findings have.
- A finding is put down to its longest-lasting root, and its chain line gives that root's cause. So a link to a
  future file may be rebuilt now for another input than the one that's named, which only "will keep being rebuilt".
  A root's expiry is the latest of its own date and its findings', so a future output that has already hidden a
  change may never expire.
- Every future date that matters is a root, even below another, since each has to be mended. An input's
  date doesn't matter if it's only order-only and no output links to it, or only feeds phony targets
  and unused ones that never appear.
- A folder that an output in it depends on is a root under any name, and even if it's missing. An order-only input,
  a phony target or a plain file doesn't count. It's named once, with the first such output that the rules mention,
  even as an input. An output that's a link is in the folder that holds the link.

Accepted targets (`--accept`):
- A target may be accepted even if it isn't a root, can't be built, or may be written by an input's recipe. In a
  list, a target with inputs and no recipe is taken to be made, so it's refused.
- A second name, or one with `./`, is refused. Control characters all look alike in the report, so they match each
  other. Each NAME that's refused is named.
- The accepted targets are named after all the other opening lines, once each, in the order given.
- An accepted target also leaves the roots as a folder that its own outputs depend on, or as a dangling link that
  would stay older than an input. Accepting never adds a root or removes another, so a missing target behind an
  accepted one has to be accepted too.
- An endless rebuild that it caused is put down to another root that causes it and never expires, or else isn't
  listed at all, even as rebuilt once. Every other finding stays, with its expiry.
- If an ordinary rebuild is for a link whose own line is left out, its line says where that link leads.
