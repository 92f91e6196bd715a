# Reviews

## 2027-01-09, at 7d35517

I found one bug. The program wasn't changed.

### Bug: skipping a syllable of a pasted name can cost pieces that were read

README.md says: "If an answer is exactly the name with one syllable left out, and no other single slip gives it, only that syllable's pieces are misread." SPEC.md says that only the pieces actually misread lose standing.

Paste the name in "Your names", and type the answer. Each is the name's own spelling without one syllable.

| Name | Answer | Should be misread | What the page did |
|-|-|-|-|
| रामआसरे `raamaaasare` | `maaasare`, without रा | र and ा | It highlights रा, म and आ, and says that म and आ were passed over, though both were typed. It ticks ा, which was skipped. For a new reader, म falls from 3 to 1, and ा rises to 4. |
| रामआसरे | `raamaaas`, without रे | र and े | It also blames स, which falls from 4 to 2, and says that `s` was typed for र. `raamaaasa` is marked properly. |
| रामऔतार `raamaautaar` | `maautaar`, without रा | र and ा | It blames र, म and औ, and not ा. |
| नईदिल्ली `naiidillii` | `naiillii`, without दि | द and ि | It blames ई and द, and not ि. |

README.md excused a slip "just where two spellings run together". In the first three rows the skipped syllable is somewhere else in the name. I saw this in no invented name.

### For the owner to decide

README.md allows each of these, but each could hurt a reader.

1. **Stopping early can cost a piece that was typed correctly,** since two skipped syllables count as several slips. चंद्रशेखर typed `chandra` says "You missed the “r” in the cluster “dr”", and द्र loses 2. मुज़फ़्फ़रपुर typed `muzaffar` says that an `f` was missed and that प was taken for `ph`. It happened in 32 of 1,619 invented names that I cut short.
2. **One mark that's taken for another can cost its neighbour.** With the hook for "r" read as a nasal dot, पार्वती `paavantii` blames त as well as र्व. With the upright of ि read as ा, कविता `kaavataa` blames क as well as ि.
3. **An imagined nasal dot costs the wrong letter, or nothing.** कमल `kanmal` blames म, and not क. शर्मा `sharmaan` is "nearly" right.
4. **The other guesses that README.md lists do go wrong.** नेरेश `neesh` skips only र, but also blames े and says that `i` was typed for it. राजइंदर `raajiindar` imagines a sign on ज, but blames इ.
5. **Misreading a piece in a pasted name erases its name from "Last misread in".** After नाकलाल `naavalil` in the drill, pasted कमला `phamalaa` leaves क with a dash. The ticket says that the next misreading replaces the name, and the one before it says that pasted names are never saved.
6. **Some invented names may offend.** About 1 in 1,000 begins with `phak` or `shit`, give or take a dot or a long vowel, as in फकलाल and शितगंज. नेग्रपुर `negrapur` and निग़गंज `ni.gaganj` were dealt too.

### What I tried

- **Marking.** I tried over 250,000 answers with one slip, and 75,000 with two, on 620 invented names and about 260 real ones. They included every consonant, cluster and vowel in the place of every other, dropped a's and the other spellings. Apart from the kinds above, and the cases that README.md decides, they cost no piece that was read. Another 140,000 garbled answers gave no panic, and every wrong one had a note.
- **Dealing.** In 100 whole courses, of 30,000 names in all, none fell back on a single syllable.
- **Pasting.** I tried odd spaces, invisible marks, punctuation, markup, emoji, a paste near the limit, and the same list twice. A 204-letter wrong answer to a name of 12 long clusters takes up to about 8 seconds. No pasted name reached local or session storage.
- **Saving.** I tried progress that was cut short and then put back, "Start over" in one tab while another answers, and full storage, which the page reports.
- **Looking.** In Chromium I looked at all 87 pieces, about 55 crowded syllables, and Progress on a desktop and a phone. A double click on "Next name" doesn't reveal the next name. This machine has no Devanagari font, so "Device font" is still unseen.
