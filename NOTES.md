# Notes

## Rules that must always hold
1. Nothing of mine is built, written or touched.
2. Every rebuild that's predicted comes with a chain of real times, or a missing file.
3. No rebuild is overlooked, and a healthy build is never accused, for every build that fits the
   assumptions below. With a database, that's for make's goals, and apart from the files passed over.
   The endless rebuilds that I've accepted aren't listed.
4. An output dated in the future is reported as able to hide edits, and so is everything made from it.
5. I'm never told that a problem expires sooner than it does.
6. Every problem is traced to a file that the report names as a root.
7. A list that can't be understood, or a file that can't be examined, is never guessed at.
8. A database is never surveyed in part. Unless it's refused, no dependency that the goals need is lost,
   and none is invented.
9. Accepting a target changes what I'm shown, never what make is predicted to do.
10. Without `--accept`, nothing is accepted, and the report has no trace of the option.
11. I'm never told to remove a future file that has no inputs.

## Other rules
Assumptions:
- The tool is GNU `make -k`. With lists, it has no built-in rules, and it's asked for every output. So the
  lists name every input, and a missing one that no rule mentions stops its outputs from being built.
- With a database, make is asked for the same goals, and applies the same rules, as when it printed it.
  It treats an intermediate file that isn't passed over like any other, and rebuilds nothing on account of
  one that is. README.md's limits say where it doesn't.
- Make looks at a link before it rebuilds the link's target, rebuilds that target after the link's other
  inputs, and builds an output before anything that uses it by another name.
- A recipe writes its output, at this machine's time, and nothing else, even with `&:`. The exceptions
  are the rules below on links, on recipes that do nothing, and on an output's own folder.
- Every tie is trouble, even one from `cp -p` or from two recipes in one tick of the kernel's clock.
- Two names for a file are one file, and a second name isn't trouble. Hard links are separate files.
- A change time is only ever proof of a hidden edit, and never raises a suspicion.

Lists:
- They may have continued lines, comments, make's escapes, several targets, order-only inputs,
  recipes and `.PHONY`. Rules for one target add up, across lists.
- Variables, patterns, `*`, `?`, `[`, a leading `~` or `-l`, directives, `::`, archive members (any name
  that ends with `)`) and special targets that change when make rebuilds, such as `.SECONDARY`, are
  refused with their line. So are lists with no outputs.
- Suffix rules such as `.c.o:` are refused, and so is a `.SUFFIXES` that adds to make's own suffixes.
- What make reads erratically is refused: a name that ends with a space, a backslash before a tab, `;`,
  `|` or `&:` or as a list's last byte, and a stray carriage return, form feed or vertical tab.
- A target with no inputs and no command, as `-MP` writes, isn't an output. If it's missing, what
  depends on it is rebuilt forever, as is what depends on a phony target. A line of a recipe is a
  command unless it's blank, a comment, `:` or `true`, and nothing more is read from it. A comment ends at
  the newline even if it's continued, and what follows is judged the same way. But there a leading `@`, `+`
  or `-` goes to the shell, and so makes it a command.
- A missing output never appears if it's given a recipe, after `;` or a tab, and no rule gives it a
  command. It's then reported like a missing `FORCE: ;`, but counts among the outputs. So it's only a root
  if a real output depends on it, directly or through others like it. This leaves out one that can't be
  built, and one with an input that's trusted to write it. That's a missing output that the next build makes,
  even if it's order-only, or a phony target that has a command and isn't order-only.
- The dependency that closes a circle is named as a root, and then counts only for what's able to
  hide edits. Circles are entered in the order that the lists give. Make may drop another dependency,
  or none if the circle goes through a second name for a file, and then it rebuilds them forever.
- A link to a folder that isn't searched is named once, by its first path, and the names are sorted by
  their bytes. A link that can't be followed, as for lack of permission, is named too, but not one that
  dangles or loops. If the lists that were read name no outputs, there's no report to name them in.
- `-C` doesn't apply to the paths of the lists themselves.

Databases (`--make`):
- Only the last is read. One that's the value of a variable isn't counted. If make's banner follows the
  last one in English, there's a later one that's cut short or in another language, and the text is refused.
- The goals are MAKECMDGOALS, or else .DEFAULT_GOAL. In that, `$(NAME)` is expanded, and anything harder
  is refused. Goals that need no outputs are still surveyed.
- MAKECMDGOALS and CURDIR are only believed if make itself set them, even if another value is empty or the
  same. An assignment that make ignores, or that's only for some targets, doesn't count.
- The survey covers the goals, then each makefile that has a command, and all that they need, in the order
  that make reaches them. That includes a missing makefile that make tried to remake. Nothing else is
  counted or refused, unless the text itself can't be understood, as with a name that holds a newline.
- A needed file is refused if it has a `::` rule or a space in its name, is an archive member or a
  `.LOW_RESOLUTION_TIME` file, or make stopped before it had looked at the file and chosen its rule.
- Variables are never rules. Names have no escapes, and none of the refusals for lists applies to them.
- Phony targets, order-only inputs, recipes that do nothing and links mean what they do in a list.
- A target also has the inputs of the others that its recipe makes, by `&:` or by a pattern, as in make.
- A missing target without a recipe is treated as if its recipe did nothing. One that exists isn't an
  output, and its inputs are only order-only.
- A file that only has `.DEFAULT`'s recipe is an output, unless it's dated ahead. Then it's an input to touch.
- A file with no inputs, not even order-only ones, whose only recipe is built into make, is a source. So is one
  whose built-in rules lead only through missing intermediate files to no input. Those files aren't counted.
  A file with a built-in recipe and any other input is an output.
- A missing intermediate file that has a recipe is passed over if each of its users exists or is passed
  over too. It isn't counted or listed, and its users take its inputs, which are order-only if either
  dependency was. A goal, a makefile or a phony target is never passed over, and a phony user doesn't exist.
  Nothing is predicted on its account, even if one of its users is about to be rebuilt.
- A missing file without a recipe is never passed over, even under a bare `.SECONDARY:`.
- A file that make found through VPATH is surveyed where it was found. But if the next build remakes it,
  it counts as missing from the build's own folder, since make writes it there. The targets of one recipe
  are each found and judged by themselves.

Files:
- Links are followed. A dangling link, a loop of links or a name that's too long counts as missing.
  Any other failure to examine a file, such as a lack of permission, ends the survey.
- Names that lead to one place are one file, whose rules add up. It's shown by its first name as an
  output, or else by its first name. But an output that's a link stays apart from its target, and an
  input stands for the last output that it leads through or to.
- An output that's a symbolic link to one of its inputs keeps that input's time when it's remade.
  That input counts as an ordinary one even if it's order-only. Make then leaves the link's own recipe
  alone when the input is rebuilt, and may rebuild the link's users a build late, or by every other build.
- A link's target also counts as its input if the link itself was made after an ordinary input that's
  newer than that target, or ties with one. That's judged by the link's own modification time. If no list
  names the target, it's shown by its absolute path, and isn't counted among the files. If it's made from
  the link in turn, or can't be built, its present time is taken to last.
- Any other output that's a link is an ordinary one. If it leads to another output that can be built, what
  uses the link uses that output too.
- The kernel may update the access times of the lists, folders and links that are read.

Findings:
- A time is in the future if it's later than now by any amount. Times are shown in UTC.
- Make reads a time before 1970, or after 2514-05-30, as that day in 2514. So does the survey, which
  shows both.
- A time with no fraction counts as rounded down. Coarser steps, such as FAT's two seconds, aren't
  told apart.
- An output that's left alone ties with an input that has the same time, or a rounded time in the same
  second. A file never ties with itself under another name.
- An edit has been hidden if an input was modified after its output's change time (ctime), yet the
  output is left alone. That's still found after the output's future date has passed. An input's date
  doesn't count for this if it's ahead of the clock or of its own change time.
- Not finding one doesn't clear an output: `chmod`, a copy or a fast clock can move its change time past
  the edit. So a future output is only said to expire "unless it has hidden an edit by then". Once its
  date has passed, such an edit isn't reported at all.
- A future output with no ordinary inputs is to be touched. Its heading comes just after that of the other future
  outputs, and the two stand where the most blamed of them all would. An input that closes a circle counts,
  unless it's the output itself. An intermediate file that's passed over only counts by its own inputs.
- An expiry is rounded up to a whole second, and the wait for it to its two largest units. The first
  build after it is the last to show the problem. It takes it that a build runs after each future date.
- An output that can't be built stays that way, whatever expiry its other findings have.
- A finding is put down to its longest-lasting root. A root's expiry is the latest of its own date and
  its findings', so a future output that has already hidden a change may never expire.
- A chain line gives that root's cause. So a link to a future file may be rebuilt now for another input
  than the one that's named, which only "will keep being rebuilt".
- Every future date that matters is a root, even below another, since each has to be mended. An input's
  date doesn't matter if it's only order-only and no output links to it, or only feeds phony targets
  and unused ones that never appear.
- A folder is a root if an output directly in it has it as an ordinary input, under any name, whatever
  the times and even if it's missing. An order-only input, a phony target, a plain file or a folder higher
  up doesn't count. It's named once, with the first such output that the lists mention, even as an input.
  An output that's a link is in the folder that holds the link.
- An ordinary rebuild, after an edit or of a missing output, is listed but isn't trouble.

Accepted targets (`--accept`):
- A target may be accepted if it's phony, or is missing and its rules do nothing, even if it isn't a root, can't
  be built, or may be written by an input's recipe. In a list, a target with inputs and no recipe is taken to be
  made, so it's refused.
- NAME has to be the name that the report shows, and not a second name or one with `./`. Control characters all
  look alike there, so they match each other. Each NAME that's refused is named.
- The accepted targets are named after all the other opening lines, once each, in the order given.
- An accepted target leaves the roots, also as a folder that its own outputs depend on, or as a dangling link
  that would stay older than an input. A circle through it is still a root.
- An endless rebuild that's put down to an accepted target is put down to another root that causes it and never
  expires, or else isn't listed at all, even as rebuilt once. A future date that shares in it is still a root.
  Every other finding stays, with its expiry.
- Accepting never adds a root, or removes another. So a link that an accepted target forces isn't named for
  staying older than an input, and a missing target behind an accepted one has to be accepted too.
- If an ordinary rebuild is for a link whose own line is left out, its line says where that link leads.
