# Notes

## Open questions
SPEC.md is a short brief, so these were decided here. The owner may want other answers.

- **When is text committed?** The last three phrases are provisional, and an older one is committed
  when a new one begins. Silence alone commits nothing, so a speaker can read the text over and still
  delete. The caller can change the three, or commit everything at any time.
- **What is a long pause, and what is a phrase?** A silence of 700 ms or more is long, unless the
  caller says otherwise. A phrase is what's said between two long pauses.
- **Which language?** Numbers and spelling are in American English. Commands can be in any language.

## Rules that must always hold
1. Text that was committed never changes. More is only added after it.
2. A delete command takes back my last phrase and nothing else. If that's committed, it does nothing.
3. The word that I say after the literal command is written as that word, however long I wait.
4. Number words with a long pause between them never become one number.
5. A number is written with the value that I said.
6. No word is lost or moved. Each is written, or is part of a number or a command.
7. What I see in the provisional tail is what I get if it's committed now.
