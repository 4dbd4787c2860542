# Reviews

## 2027-01-08, at 7898c9c

I compared about 19,000 random Makefiles' surveys with what GNU make 4.3 then built. They had VPATH, GPATH,
patterns, intermediate files, `.EXTRA_PREREQS`, `.SECONDARY:` and `-j`. The differences that I looked at were
all in README.md's limits, or are below. On 15,000 random trees with links, circles, ties and second names, nothing
panicked, and `--accept` removed only its own roots and changed no section but those on rebuilds. By hand I tried
sub-makes, pipes, input that's cut short or given twice, nested projects, odd names and dates, and large graphs.

Below, "the survey" is `LC_ALL=C make -pqk | skew --make -`. A recipe on its own line begins with a tab.

### Bugs

**1. An endless rebuild is called a single one, by every survey.** main.c and config.h are older than main.o.

    .PHONY: dirs
    main.o: main.c headers ; touch $@
    headers: config.h | dirs
    dirs: ; mkdir -p out

- Right: `headers` never appears, so make rebuilds main.o every time, as it did in three builds. Without `| dirs`
  the survey says so, and exits with 1. README.md allows one wrong prediction here, but says that "a survey after
  that build says so".
- Seen: "No trouble found.", exit 0, and both files under REBUILT ONCE, AS USUAL, before those builds and after.
  It's the same with `headers: config.h | version.h`, where version.h depends on an accepted `FORCE`.
- With `headers: gen.h`, where gen.h is made from a future file, main.o's rebuilds are said to expire at that
  date, even after a build. Make went on rebuilding it after the date, against rule 5.

**2. A Makefile that sets MAKECMDGOALS is surveyed in part.** key.pem is an hour ahead, and the rest is up to date.

    MAKECMDGOALS ?= all
    .PHONY: release all
    release: all fw.sig
    all: fw.elf
    fw.elf: main.c ; touch $@
    fw.sig: key.pem ; touch $@

- Right: name key.pem, or refuse the database (rules 3 and 8). Make's goal is `release`, whatever the variable
  holds, and it rebuilt fw.sig every time.
- Seen: "For make's goals: all", "No trouble found.", exit 0.
- Likewise, with `CURDIR := $(abspath $(dir $(lastword $(MAKEFILE_LIST))))` and `make -f ../Makefile` in build/,
  a future build/main.o was called missing, with "No trouble found." and exit 0.

**3. A command that follows a continued comment is overlooked, so a healthy build is accused.** Neither file exists.

    fw: v.h ; touch $@
    v.h:
    	@# the build number \
    	echo 1 > $@

- Right: both are built once (rule 3). The shell ends a comment at the newline, so make wrote v.h, and then had
  nothing to do.
- Seen: v.h is a root that "never appears", fw is REBUILT BY EVERY BUILD, and the exit code is 1.

### For the owner to decide

README.md doesn't mention these:
- **The make command that it recommends can spoil an output.** Even `-q` carries out a recipe's `$(file >…)`. Take
  a link.ld that's out of date, whose recipe is `$(file >$@,header)` and then `cat $< >> $@`. After the survey it
  held only the header, the report said "No trouble found.", and make called it up to date.
- **If the top make is killed,** as by `timeout`, a sub-make's database is surveyed in its place. That gave exit 0
  for a tree with a future source. The only sign was the line of goals.
- **A project inside another** has its lists read from the outer folder. With `main.o: main.c` in both main.d and
  drv/main.d, `skew .` missed a future drv/main.o, and exited with 0.
- **A header that was removed properly,** along with its `#include`, under `gcc -MMD -MP`, is said to cause rebuilds
  that never expire. One build rewrites the list and ends them. Until then, the check before a release fails.
- **An intermediate file that make deletes** is listed as rebuilt once if its user is missing, though make remakes
  it each time that it rebuilds that user.
- **`-C a -C b`** surveys b without a word, where make would go to a/b.
- **Some large databases are costly.** Under `.SECONDARY:`, 200 programs that need a deleted library of 5,000 deleted
  objects, with 200 headers each, took 3.9 GB. That's a million dependencies, for which README.md gives 115 MB.
  20,000 old objects in the last of 200 VPATH folders took 67 s, where make took 3 s.

These are known limits. I tried each, and each gives exit 0 for a tree that isn't healthy, which matters more now
that the exit code is a check before a release:
- An edit that a future output hid, once the output's date has passed.
- A future source in a sub-make's folder, also behind `drv/x.o: FORCE` with `--accept FORCE`.
- A missing `include board.mk` that no rule makes, and a circle that make has dropped.
- An input whose recipe is only `@echo done`, and a hard link that stays older than an input. Both rebuild forever.
- A tie between main.o and main.c, if main.o also uses a header that an accepted `FORCE` recipe leaves unchanged.

One goes the other way: a healthy build exited with 1 because two quick recipes ended in one tick of the clock.

## 2027-01-08, a second look, at 71729b7

The code is the same, so the three bugs above are still open. I looked where that review didn't: make's built-in
rules, optional and remade makefiles, `-lNAME`, second expansion, recipes with several targets, and whether the
report's advice is safe to take. I ran 26,000 random Makefiles through the survey and then through GNU make 4.3. The
differences that I looked at were known limits, bug 1 above, or bug 6 below. Bugs 4 and 5 were found by hand.

I found no fault with odd bytes in names and folders, lists from pipes, extreme `--now` times, a chain of 200,000
files, or 40,000 lists with links (2 s). In 3,000 surveys while files and links were being replaced, none panicked.

### Bugs

**4. The report says to remove a source that nothing can make again.** logo.bin is drawn by hand, and an hour ahead.

    fw: logo.bin.o ; touch $@
    logo.bin.o: logo.bin ; ld -r -b binary -o $@ $<

- Right: logo.bin is an input to touch, as a source that only has `.DEFAULT`'s recipe is. No rule of this Makefile
  makes it, and in make's database it has no inputs, so it can't hide an edit. Make only matches its built-in
  `%: %.o`, and warns that it has dropped that dependency. README.md warns of a rule "such as `%:: ; cmd`", but this
  user wrote none.
- Seen: logo.bin is under "Outputs dated in the future. Remove each: touching one would keep any edit hidden."
  I removed it. Make then ran `cc -o logo.bin`, which failed, and the file was lost. It's the same with `%.bin.o: %.bin`.
- With logo.bin missing, the survey says "No trouble found." and exits with 0, though every build fails.

**5. An optional makefile that can't be made gets a healthy build accused.** fw is up to date, and neither board
file exists.

    fw: main.c ; touch $@
    board.mk: board.conf ; cp $< $@
    -include board.mk

- Right: exit 0 (rule 3). `-include` says that the file may be absent. Make gives no warning, says that fw is up to
  date, and exits with 0, as does `make -q`.
- Seen: board.conf is a root under "Missing inputs that no rule makes", board.mk CAN'T BE BUILT, and the exit code
  is 1. `--accept board.conf` is refused, so this tree can never pass the check before a release.
- Likewise with `-include $(wildcard *.d)`, a rule `%.d: %.c`, and a leftover old.d that says `old.o old.d: old.c`.

**6. A recipe with two targets that are found through VPATH gets the database refused, for a false reason.** This is
an up-to-date build in its own folder. ../src holds parse.y, and a newer parse.c and parse.h, as a release ships them.

    VPATH = ../src
    fw: parse.c parse.h ; touch $@
    %.c %.h: %.y ; touch $*.c $*.h

- Right: "No trouble found." and exit 0. Make ran to its end and found fw up to date. NOTES.md covers both VPATH and
  such recipes, and none of README.md's reasons for a refusal applies.
- Seen: exit 2, and "make stopped before it reached parse.h. Run it with -k, as in `LC_ALL=C make -pqk`", which is
  the very command that was run. It's the same with `parse.c parse.h &: parse.y`.

### For the owner to decide

README.md doesn't mention these:
- **"Remove each" is also said of other things that can't be made again,** when they're dated ahead and have no
  inputs. One was the folder of sources, given `src/main.o: src/main.c | src` and `src: ; mkdir -p $@`. Another was a
  hand-written `.config`, whose recipe only says to run menuconfig, and fails. Touching would do for both.
- **A recipe that keeps its input's time, cut to whole seconds, rebuilds forever,** as with
  `out/a.h: a.h ; tar cf - $< | tar xf - -C out`. Surveys before and after three such builds said "expires with the
  next build". NOTES.md assumes that a recipe stamps its output with the present time.
- **When make loops** on a future source and `%.d: %.c`, as README.md warns, the pipe prints nothing and `skew` keeps
  all that it reads: 230 MB in 20 s. If make is stopped, the only advice is to run it with `-k`.

These are known limits that the first review didn't list. Each gives exit 0 for a tree that isn't healthy:
- A future `.config` behind `include config.mk`, `config.mk: config.stamp ; @:` and `config.stamp: .config ; touch $@`.
  Make remade the stamp every time, but none of those three files is surveyed.
- `FORCE: ; $(Q):`, or a recipe that's an empty variable. Its users rebuild forever, but are said to be rebuilt once.
  `--accept FORCE` is refused.
- An object that has `obj/main.o: main.c` but no recipe, with main.c edited since. Make never rebuilds it.

One goes the other way. With the common `%.o: %.c %.d` and an empty rule for each list, a fresh checkout exits with 1.
main.d "never appears", and main.o is REBUILT BY EVERY BUILD. After one build, all is well.
