# Notes

## Open questions about the spec
- **What is a difference measured from?** The old size and time are lost, so it's measured from what
  the listing prints. A size matches if it's less than one last digit away, on either side, since
  versions of `ls` round differently. A time matches if it's inside the printed day, minute or second.
- **Are two hard links one present file?** Here a present file is one name in one folder, so two
  hard links can account for two listed paths, as they did when they were listed.
- **Which listings?** The spec is taken to mean the output of `ls -lR`, from GNU, BSD or BusyBox.

## Rules that must always hold
1. A difference smaller than the listing's precision is never reported as a change.
2. One present file never accounts for two listed paths.
3. Every input line is either interpreted or reported with its line number.
4. Every entry gets exactly one verdict: consistent, changed, missing or impossible to judge.
5. Nothing is called missing because the program couldn't look, or couldn't tell where to look.
6. The surviving tree and the listing are never modified.
