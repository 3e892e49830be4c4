# Notes

## Open questions
- Does `5` in a request mean lessons 1 to 5? Here it means lesson 5 alone, and a teacher writes
  `1-5`, so that a lesson is never taken as covered unless it was named.
- How is a word split when two groups overlap, as `nn` and `ny` do in `nnyo`? Either guess could
  hide an untaught sound, so the educator has to say, and the file is refused until they do.
- May a class practise a sound that its lessons haven't taught? Here the request is refused.
- Can two spellings be one sound, as Luganda's `l` and `r` are? Here each unit is its own sound.

## Rules that must always hold
1. My class is never sent a word that it can't read: each uses only units from the lessons that I
   named, or is a sight word from those lessons.
2. Knowing `n` and `y` never counts as knowing `ny`, in a language where `ny` is one sound.
3. The two words of a pair differ by exactly one sound.
4. If there's a sentence that my class can read and that practises the sound, I get one.
5. A reply is small, and no word is cut to make it fit.
6. The same request gives the same exercise.
