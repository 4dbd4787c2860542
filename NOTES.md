# Notes

## Open questions
- **Which build tool?** SPEC.md names none. The survey reads make's rule syntax, as `gcc -MD`
  writes it, and predicts what GNU `make -k` would do if it were asked for every output. So a missing
  input that no rule mentions stops its outputs from being built, where ninja would rebuild them.
- **Does every recipe write its output?** A dependency list doesn't say. The survey takes it that
  each does, at this machine's time. A target such as `all` has to be declared `.PHONY`, or it counts
  as a missing output that is built once.
- **In what order does make work?** The lists don't say, and it matters only for links. The survey
  takes it that make looks at a link before it rebuilds the link's target (else it may skip the
  link's recipe), rebuilds that target after the link's other inputs, and builds an output before
  anything that uses it by another name.

## Rules that must always hold
1. Nothing of mine is built, written or touched.
2. Every rebuild that's predicted comes with a chain of real times, or a missing file.
3. No rebuild is overlooked, and a healthy build is never accused.
4. An output dated in the future is reported as able to hide edits, and so is everything made from it.
5. I'm never told that a problem expires sooner than it does.
6. Every problem is traced to a file that the report names as a root.
7. A list that can't be understood, or a file that can't be examined, is never guessed at.
