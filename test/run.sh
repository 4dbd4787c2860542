#!/bin/sh
# Surveys real files with the built program, $PROGRAM, and compares whole reports.
set -eu

# Starts a case in a folder of its own.
top=$(pwd -P)
begin() { mkdir "$top/$1"; cd "$top/$1"; }

# Gives files a time of day. The survey runs at noon.
dated() { time=$1; shift; touch -d "2020-01-08T${time}Z" "$@"; }

# Surveys the rules in $2, and expects the exit code $1 and the report on standard input. The
# folder and the day are left out of the report, to keep it short.
expect_report() {
  printf '%b\n' "$2" > rules.d
  before=$(stat -c '%n %y %z' . ./*)
  code=0
  "$PROGRAM" --now 2020-01-08T12:00:00Z rules.d > "$top/out" || code=$?
  sed "s|$(pwd -P)/||g; s/2020-01-08T//g" "$top/out" > "$top/short"
  diff -u - "$top/short"
  [ "$code" = "$1" ] || { echo "$PWD: expected exit code $1, but got $code"; exit 1; }
  [ "$before" = "$(stat -c '%n %y %z' . ./*)" ] || { echo "$PWD: a file was touched"; exit 1; }
}

begin dangling-link
ln -s gone.h a.h
dated 09:00:00 a.o
expect_report 1 'a.o: a.h a.o' <<'END'
Surveyed 2 files (1 output) at 12:00:00Z.
1 time is rounded to whole seconds.

ROOTS OF THE TROUBLE (2)
  Missing inputs that no rule makes. Restore each, or remove the list that names it.
    a.h -> gone.h (missing); never expires by itself
  Circular dependencies. Break each: a circle may rebuild forever, which this report doesn't trace.
    a.o (09:00:00Z) depends on a.o; never expires by itself

CAN'T BE BUILT (1)
  Because of a.h; never expires by itself
    a.o (09:00:00Z) needs a.h -> gone.h (missing), which can't be made
END

begin future-header
mkdir vendor
ln -s vendor include
dated 15:00:00.25 vendor/hal.h
dated 09:00:00.5 a.o b.o
dated 09:00:01.5 fw.elf
expect_report 1 'a.o: vendor/hal.h\nb.o: include/hal.h\nfw.elf: a.o b.o' <<'END'
Surveyed 4 files (3 outputs) at 12:00:00Z.

ROOTS OF THE TROUBLE (1)
  Inputs dated in the future. Touch each.
    vendor/hal.h (15:00:00.250000000Z); expires 15:00:01Z, in 3h 1m

REBUILT BY EVERY BUILD (3)
  Because of vendor/hal.h; expires 15:00:01Z, in 3h 1m
    a.o (09:00:00.500000000Z) depends on vendor/hal.h (15:00:00.250000000Z), which is dated in the future
    b.o (09:00:00.500000000Z) depends on vendor/hal.h (15:00:00.250000000Z), which is dated in the future
    fw.elf (09:00:01.500000000Z) depends on a.o, which keeps being rebuilt
END

# Only the kernel can set a change time, so this case runs by the real clock.
begin hidden-edit
echo 'a.o: a.c' > rules.d
touch -d '+1 hour' a.o
sleep 1.1
touch a.c
"$PROGRAM" rules.d | grep -q '^    a.o (.*) was really written by .*, before a.c ('
"$PROGRAM" --roots rules.d | grep -q '^    a.o (.*); never expires by itself$'

# That's the only trace of the edit. Once it's gone, the report mustn't promise an expiry.
chmod g+w a.o
"$PROGRAM" --roots rules.d | grep -q '^    a.o (.*); expires .*, unless it has hidden an edit by then$'

begin whole-seconds
dated 09:00:00 a.c b.o
dated 09:00:00.5 a.o b.c
ln a.c hard-link
ln -s a.c soft-link
expect_report 1 'a.o hard-link soft-link: a.c\nb.o: b.c' <<'END'
Surveyed 6 files (4 outputs) at 12:00:00Z.
4 times are rounded to whole seconds.

ROOTS OF THE TROUBLE (2)
  Inputs that may have changed just after an output was made. Rebuild those outputs.
    a.c (09:00:00Z); never expires by itself
  Outputs rounded to whole seconds, which may be all that makes them look old.
    b.o (09:00:00Z); expires with the next build

PERHAPS WRONGLY LEFT ALONE, OR MADE FROM SOMETHING THAT IS (1)
  Because of a.c; never expires by itself
    a.o (09:00:00.500000000Z) is in the same second as a.c (09:00:00Z), whose time is rounded

REBUILT ONCE, PERHAPS NEEDLESSLY (1)
  Because of b.o; expires with the next build
    b.o (09:00:00Z) is older than b.c (09:00:00.500000000Z)
END

begin many-roots
for number in 1 2 3 4 5 6 7; do dated "13:00:0$number" "$number.h"; done
expect_report 1 'a.o: 1.h 2.h 3.h 4.h 6.h 5.h 7.h' <<'END'
Surveyed 8 files (1 output) at 12:00:00Z.
7 times are rounded to whole seconds.

ROOTS OF THE TROUBLE (7)
  Inputs dated in the future. Touch each.
    7.h (13:00:07Z); expires 13:00:07Z, in 1h 1m
    1.h (13:00:01Z); expires 13:00:01Z, in 1h 1m
    2.h (13:00:02Z); expires 13:00:02Z, in 1h 1m
    3.h (13:00:03Z); expires 13:00:03Z, in 1h 1m
    4.h (13:00:04Z); expires 13:00:04Z, in 1h 1m
    and 2 more, which --roots lists; the longest-lasting expires 13:00:06Z, in 1h 1m

REBUILT BY EVERY BUILD (1)
  Because of 7.h; expires 13:00:07Z, in 1h 1m
    a.o (missing) depends on 7.h (13:00:07Z), which is dated in the future
END
[ "$("$PROGRAM" --now 2020-01-08T12:00:00Z --roots rules.d | grep -c '^    [1-7]\.h ')" = 7 ]

begin future-output
dated 09:00:00.5 a.o fw.bin
dated 11:00:00.5 a.c
dated 14:00:00.5 fw.elf
expect_report 1 'a.o: a.c\nfw.elf: a.o\nfw.bin: fw.elf' <<'END'
Surveyed 4 files (3 outputs) at 12:00:00Z.

ROOTS OF THE TROUBLE (1)
  Outputs dated in the future. Remove each: touching one would keep any edit hidden.
    fw.elf (14:00:00.500000000Z); never expires by itself

REBUILT BY EVERY BUILD (1)
  Because of fw.elf; expires 14:00:01Z, in 2h 1m
    fw.bin (09:00:00.500000000Z) depends on fw.elf (14:00:00.500000000Z), which is dated in the future

WRONGLY LEFT ALONE, OR MADE FROM SOMETHING THAT IS (2)
  Because of fw.elf; never expires by itself
    fw.elf (14:00:00.500000000Z) is left alone although a.o is rebuilt
    fw.bin (09:00:00.500000000Z) is made from fw.elf

ABLE TO HIDE EDITS (2)
  Because of fw.elf; expires 14:00:01Z, in 2h 1m
    fw.elf (14:00:00.500000000Z) is dated in the future
    fw.bin (09:00:00.500000000Z) is made from fw.elf

REBUILT ONCE, AS USUAL (1)
    a.o (09:00:00.500000000Z) is older than a.c (11:00:00.500000000Z)
END

# The two kinds of future output are named together, though a.h explains more than a.o does.
begin future-output-without-inputs
dated 09:00:00.5 a.c b.o c.o
dated 13:00:00.5 .config
dated 14:00:00.5 a.h
dated 15:00:00.5 a.o
expect_report 1 '.config: | a.c ; menuconfig\na.o: a.c\nb.o: .config\nc.o: a.h\nfw: c.o' <<'END'
Surveyed 7 files (5 outputs) at 12:00:00Z.

ROOTS OF THE TROUBLE (3)
  Outputs dated in the future. Remove each: touching one would keep any edit hidden.
    a.o (15:00:00.500000000Z); expires 15:00:01Z, in 3h 1m, unless it has hidden an edit by then
  Outputs dated in the future that have no inputs. Touch each.
    .config (13:00:00.500000000Z); expires 13:00:01Z, in 1h 1m, unless it has hidden an edit by then
  Inputs dated in the future. Touch each.
    a.h (14:00:00.500000000Z); expires 14:00:01Z, in 2h 1m

REBUILT BY EVERY BUILD (3)
  Because of .config; expires 13:00:01Z, in 1h 1m
    b.o (09:00:00.500000000Z) depends on .config (13:00:00.500000000Z), which is dated in the future
  Because of a.h; expires 14:00:01Z, in 2h 1m
    c.o (09:00:00.500000000Z) depends on a.h (14:00:00.500000000Z), which is dated in the future
    fw (missing) depends on c.o, which keeps being rebuilt

ABLE TO HIDE EDITS (3)
  Because of .config; expires 13:00:01Z, in 1h 1m
    .config (13:00:00.500000000Z) is dated in the future
    b.o (09:00:00.500000000Z) is made from .config
  Because of a.o; expires 15:00:01Z, in 3h 1m
    a.o (15:00:00.500000000Z) is dated in the future
END

begin pipe-among-the-lists
echo 'a.o: ; cc' > a.d
mkfifo b.d
timeout 20 "$PROGRAM" . | grep -q '^No trouble found.$'

begin empty-recipe
dated 09:00:00.5 version.o
expect_report 1 'version.o: FORCE\nFORCE: ;' <<'END'
Surveyed 2 files (1 output) at 12:00:00Z.

ROOTS OF THE TROUBLE (1)
  Missing inputs whose rules are empty. Restore each, or remove the list that names it.
    FORCE (missing); never expires by itself

REBUILT BY EVERY BUILD (1)
  Because of FORCE; never expires by itself
    version.o (09:00:00.500000000Z) depends on FORCE (missing), which never appears
END

# A dead clock, read in a time zone east of Greenwich, gives such a date.
begin before-1970
touch -d 1969-12-31T23:00:00Z a.c
dated 09:00:00.5 a.o
expect_report 1 'a.o: a.c' <<'END'
Surveyed 2 files (1 output) at 12:00:00Z.

ROOTS OF THE TROUBLE (1)
  Inputs dated in the future. Touch each.
    a.c (1969-12-31T23:00:00Z, which make reads as 2514-05-30T01:53:03.999999999Z); expires 2514-05-30T01:53:04Z, in 180571d 14h

REBUILT BY EVERY BUILD (1)
  Because of a.c; expires 2514-05-30T01:53:04Z, in 180571d 14h
    a.o (09:00:00.500000000Z) depends on a.c (1969-12-31T23:00:00Z, which make reads as 2514-05-30T01:53:03.999999999Z), which is dated in the future
END

begin output-with-two-names
mkdir out
dated 09:00:00.5 a.c
dated 10:00:00.5 out/a.o
dated 10:00:01.5 fw.elf
dated 15:00:00.5 a.h
expect_report 1 'fw.elf: out/a.o\nout/a.o: a.c\nout//a.o: a.h' <<'END'
Surveyed 4 files (2 outputs) at 12:00:00Z.

ROOTS OF THE TROUBLE (1)
  Inputs dated in the future. Touch each.
    a.h (15:00:00.500000000Z); expires 15:00:01Z, in 3h 1m

REBUILT BY EVERY BUILD (2)
  Because of a.h; expires 15:00:01Z, in 3h 1m
    out/a.o (10:00:00.500000000Z) depends on a.h (15:00:00.500000000Z), which is dated in the future
    fw.elf (10:00:01.500000000Z) depends on out/a.o, which keeps being rebuilt
END

begin link-with-two-names
mkdir src store
ln -s store/gen.h gen.h
dated 09:00:00.5 gen.in a.o
dated 15:00:00.5 store/gen.h
expect_report 1 'gen.h: gen.in\na.o: src/../gen.h' <<'END'
Surveyed 3 files (2 outputs) at 12:00:00Z.

ROOTS OF THE TROUBLE (1)
  Outputs dated in the future. Remove each: touching one would keep any edit hidden.
    gen.h -> store/gen.h (15:00:00.500000000Z); expires 15:00:01Z, in 3h 1m, unless it has hidden an edit by then

REBUILT BY EVERY BUILD (1)
  Because of gen.h; expires 15:00:01Z, in 3h 1m
    a.o (09:00:00.500000000Z) depends on gen.h -> store/gen.h (15:00:00.500000000Z), which is dated in the future

ABLE TO HIDE EDITS (2)
  Because of gen.h; expires 15:00:01Z, in 3h 1m
    gen.h -> store/gen.h (15:00:00.500000000Z) is dated in the future
    a.o (09:00:00.500000000Z) is made from gen.h
END

begin link-to-order-only-input
ln -s rev2.h board.h
dated 15:00:00.5 rev2.h
dated 09:00:00.5 a.o
expect_report 1 'a.o: board.h\nboard.h: | rev2.h' <<'END'
Surveyed 3 files (2 outputs) at 12:00:00Z.

ROOTS OF THE TROUBLE (1)
  Inputs dated in the future. Touch each.
    rev2.h (15:00:00.500000000Z); expires 15:00:01Z, in 3h 1m

REBUILT BY EVERY BUILD (1)
  Because of rev2.h; expires 15:00:01Z, in 3h 1m
    a.o (09:00:00.500000000Z) depends on board.h -> rev2.h (15:00:00.500000000Z), which is dated in the future

ABLE TO HIDE EDITS (2)
  Because of rev2.h; expires 15:00:01Z, in 3h 1m
    board.h -> rev2.h (15:00:00.500000000Z) is dated in the future
    a.o (09:00:00.500000000Z) is made from board.h
END

begin made-from-a-future-output-in-a-circle
dated 15:00:00.5 fw.elf
dated 09:00:00.5 symbols.c
dated 09:00:01.5 symbols.txt
expect_report 1 'fw.elf: symbols.c\nsymbols.c: fw.elf\nsymbols.txt: symbols.c' <<'END'
Surveyed 3 files (3 outputs) at 12:00:00Z.

ROOTS OF THE TROUBLE (2)
  Outputs dated in the future. Remove each: touching one would keep any edit hidden.
    fw.elf (15:00:00.500000000Z); expires 15:00:01Z, in 3h 1m, unless it has hidden an edit by then
  Circular dependencies. Break each: a circle may rebuild forever, which this report doesn't trace.
    symbols.c (09:00:00.500000000Z) depends on fw.elf; never expires by itself

ABLE TO HIDE EDITS (3)
  Because of fw.elf; expires 15:00:01Z, in 3h 1m
    symbols.c (09:00:00.500000000Z) is made from fw.elf
    fw.elf (15:00:00.500000000Z) is dated in the future
    symbols.txt (09:00:01.500000000Z) is made from symbols.c
END

# Make sees no circle here, and rebuilds both files forever.
begin circle-through-another-name
mkdir src
dated 09:00:00.5 tool
dated 09:00:01.5 gen.h
expect_report 1 'gen.h: tool\ntool: src/../gen.h' <<'END'
Surveyed 2 files (2 outputs) at 12:00:00Z.

ROOTS OF THE TROUBLE (1)
  Circular dependencies. Break each: a circle may rebuild forever, which this report doesn't trace.
    tool (09:00:00.500000000Z) depends on gen.h; never expires by itself
END

begin output-that-depends-on-its-folder
mkdir out
dated 09:00:00.5 a.c b.c
dated 10:00:00.5 out/a.o
dated 10:00:02.5 out/b.o
dated 10:00:01.5 out
expect_report 1 'out/a.o: a.c out\nout/b.o: b.c out' <<'END'
Surveyed 5 files (2 outputs) at 12:00:00Z.

ROOTS OF THE TROUBLE (1)
  Folders that outputs in them depend on. Make each order-only: it may cause endless rebuilds, which this report doesn't trace.
    out (10:00:01.500000000Z) holds out/a.o; never expires by itself

REBUILT ONCE, AS USUAL (1)
    out/a.o (10:00:00.500000000Z) is older than out (10:00:01.500000000Z)
END

begin link-to-an-older-file-that-is-no-input
mkdir boards
ln -s boards/rev2.h board.h
dated 08:00:00.5 boards/rev2.h
dated 09:00:00.5 .config
dated 09:00:01.5 -h board.h
dated 09:00:02.5 a.o
expect_report 1 'board.h: .config\na.o: board.h' <<'END'
Surveyed 3 files (2 outputs) at 12:00:00Z.

ROOTS OF THE TROUBLE (1)
  Links that stay older than an input. Make each link's target depend on that input.
    board.h -> boards/rev2.h (08:00:00.500000000Z); never expires by itself

REBUILT BY EVERY BUILD (1)
  Because of board.h; never expires by itself
    board.h -> boards/rev2.h (08:00:00.500000000Z) has its target's time, and so stays behind .config (09:00:00.500000000Z)
END

# Once .config is edited again, the link's recipe may point it somewhere else.
dated 11:00:00.5 .config
expect_report 0 'board.h: .config\na.o: board.h' <<'END'
Surveyed 3 files (2 outputs) at 12:00:00Z.
No trouble found.

REBUILT ONCE, AS USUAL (2)
    board.h -> boards/rev2.h (08:00:00.500000000Z) is older than .config (11:00:00.500000000Z)
    a.o (09:00:02.500000000Z) depends on board.h, which is rebuilt
END

begin link-to-an-output-that-is-no-input
ln -s a.so.1 a.so
dated 15:00:00.5 a.c
dated 09:00:00.5 a.so.1
dated 09:00:01.5 app
expect_report 1 'a.so.1: a.c\na.so: ; ln -s a.so.1 a.so\napp: a.so' <<'END'
Surveyed 4 files (3 outputs) at 12:00:00Z.

ROOTS OF THE TROUBLE (1)
  Inputs dated in the future. Touch each.
    a.c (15:00:00.500000000Z); expires 15:00:01Z, in 3h 1m

REBUILT BY EVERY BUILD (2)
  Because of a.c; expires 15:00:01Z, in 3h 1m
    a.so.1 (09:00:00.500000000Z) depends on a.c (15:00:00.500000000Z), which is dated in the future
    app (09:00:01.500000000Z) depends on a.so.1, which keeps being rebuilt
END

begin linked-folder-of-lists
mkdir build drivers
ln -s ../drivers build/drv
ln -s ../drivers "build/$(printf 'a\033c').d"
ln -s loop build/loop
echo 'a.o: a.c' > build/a.d
echo 'b.o: b.c' > drivers/b.d
dated 09:00:00 a.c
dated 10:00:00.5 a.o b.o
dated 13:00:00.5 b.c
"$PROGRAM" --now 2020-01-08T12:00:00Z build > "$top/out"
diff -u - "$top/out" <<'END'
Surveyed 2 files (1 output) at 2020-01-08T12:00:00Z.
Not searched for lists, since it's a link: build/a�c.d
Not searched for lists, since it's a link: build/drv
1 time is rounded to whole seconds.
No trouble found.
END

begin accepted
mkdir build drivers
ln -s ../drivers build/drv
printf 'FORCE:\nbuild_id.h: FORCE\na.o: build_id.h\n' > build/a.d
dated 09:00:00 build_id.h
dated 10:00:00.5 a.o
"$PROGRAM" --now 2020-01-08T12:00:00Z --accept FORCE build > "$top/out"
diff -u - "$top/out" <<'END'
Surveyed 3 files (2 outputs) at 2020-01-08T12:00:00Z.
Not searched for lists, since it's a link: build/drv
1 time is rounded to whole seconds.
Accepted as meant: FORCE
No trouble found.
END
