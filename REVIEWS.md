# Reviews

## 2027-01-09, at 7d35517

I found one bug. The program wasn't changed.

### Bug: skipping a syllable of a pasted name can cost pieces that were read

README.md says: "If an answer is exactly the name with one syllable left out, and no other single slip gives it, only that syllable's pieces are misread." SPEC.md says that only the pieces actually misread lose standing.

Paste the name in "Your names", and type the answer. Each is the name's own spelling without one syllable.

| Name | Answer | Should be misread | What the page did |
|-|-|-|-|
| रामआसरे `raamaaasare` | `maaasare`, without रा | र and ा | It highlights रा, म and आ, and says that म and आ were passed over, though both were typed. It ticks ा, which was skipped. For a new reader, म falls from 3 to 1, and ा rises to 4. |
| रामआसरे | `raamaaas`, without रे | र and े | It also blames स, which falls from 4 to 2, and says that `s` was typed for र. `raamaaasa` is marked properly. |
| रामऔतार `raamaautaar` | `maautaar`, without रा | र and ा | It blames र, म and औ, and not ा. |
| नईदिल्ली `naiidillii` | `naiillii`, without दि | द and ि | It blames ई and द, and not ि. |

README.md excused a slip "just where two spellings run together". In the first three rows the skipped syllable is somewhere else in the name. I saw this in no invented name.

### For the owner to decide

README.md allows each of these, but each could hurt a reader.

1. **Stopping early can cost a piece that was typed correctly,** since two skipped syllables count as several slips. चंद्रशेखर typed `chandra` says "You missed the “r” in the cluster “dr”", and द्र loses 2. मुज़फ़्फ़रपुर typed `muzaffar` says that an `f` was missed and that प was taken for `ph`. It happened in 32 of 1,619 invented names that I cut short.
2. **One mark that's taken for another can cost its neighbour.** With the hook for "r" read as a nasal dot, पार्वती `paavantii` blames त as well as र्व. With the upright of ि read as ा, कविता `kaavataa` blames क as well as ि.
3. **An imagined nasal dot costs the wrong letter, or nothing.** कमल `kanmal` blames म, and not क. शर्मा `sharmaan` is "nearly" right.
4. **The other guesses that README.md lists do go wrong.** नेरेश `neesh` skips only र, but also blames े and says that `i` was typed for it. राजइंदर `raajiindar` imagines a sign on ज, but blames इ.
5. **Misreading a piece in a pasted name erases its name from "Last misread in".** After नाकलाल `naavalil` in the drill, pasted कमला `phamalaa` leaves क with a dash. The ticket says that the next misreading replaces the name, and the one before it says that pasted names are never saved.
6. **Some invented names may offend.** About 1 in 1,000 begins with `phak` or `shit`, give or take a dot or a long vowel, as in फकलाल and शितगंज. नेग्रपुर `negrapur` and निग़गंज `ni.gaganj` were dealt too.

### What I tried

- **Marking.** I tried over 250,000 answers with one slip, and 75,000 with two, on 620 invented names and about 260 real ones. They included every consonant, cluster and vowel in the place of every other, dropped a's and the other spellings. Apart from the kinds above, and the cases that README.md decides, they cost no piece that was read. Another 140,000 garbled answers gave no panic, and every wrong one had a note.
- **Dealing.** In 100 whole courses, of 30,000 names in all, none fell back on a single syllable.
- **Pasting.** I tried odd spaces, invisible marks, punctuation, markup, emoji, a paste near the limit, and the same list twice. A 204-letter wrong answer to a name of 12 long clusters takes up to about 8 seconds. No pasted name reached local or session storage.
- **Saving.** I tried progress that was cut short and then put back, "Start over" in one tab while another answers, and full storage, which the page reports.
- **Looking.** In Chromium I looked at all 87 pieces, about 55 crowded syllables, and Progress on a desktop and a phone. A double click on "Next name" doesn't reveal the next name. This machine has no Devanagari font, so "Device font" is still unseen.

## 2027-01-09, second review, at 3301dab

I found one more bug, in the released site in Chromium. The program wasn't changed.

### Bug: the page asks for a name that it has scrolled partly or wholly out of sight

The whole name should be in view when the page puts the cursor in the answer box. SPEC.md says that the page shows the name, and README.md that you can open a piece "to read a name with it at once". Each window below has room for both the name and the box. Sizes are of the page's area, in CSS pixels.

| Window | Reader, and steps | What the page did |
|-|-|-|
| 820 × 1100, a tablet | All 87 pieces are familiar. Scroll to the end of "Spelling key", open `rm`, and choose "Read a name with it". | The empty box is at the top of the window, and none of the name shows. Answering with Enter left the next three names out of sight too. Opening `dv` from "Your pieces" does the same. |
| 740 × 340, a phone on its side | 37 pieces are familiar. Just open the page. | Nearly all that's above the name's bar is cut off, in six names out of six. कसकोट looks like कसकाट, and `kasakaa.t` is marked as a misreading of ो. |
| 1366 × 650, a laptop | A new reader. Scroll "Spelling key" down by 600 pixels, open the vowel sign `e`, and choose "Read a name with it". | In three names out of eight, such as नामनेर, the top 15 pixels are cut off. That's over half of े, the piece that was asked for. |

Scrolling up shows the name, and nothing is lost. But where only the top is cut off, the name still looks whole, so a reader can lose standing for a mark that wasn't shown. With "Read a name with it", a phone at 390 × 844 showed the whole name each time.

### For the owner to decide

1. **In high-contrast mode, standings can't be seen.** With forced colours, the pips vanish, so the "Standing" column in Progress is blank. The bars under "How you slip" vanish too, though their counts stay.
2. **The released site saves one more thing than README.md says.** On loading, it writes a `stet:newest build` key to local storage, which "Start over" leaves. It holds a time and the script's address, and nothing about the reader.

### What I tried

- **A whole course.** I gave 300 right answers in the browser, spelled by a separate script. All were marked right, and all 87 pieces became familiar.
- **A full table.** With all 87 pieces misread, scrolling reached every row on a desktop, a tablet and a phone, and Tab did on the desktop. I sorted each column both ways. Nothing scrolled sideways at six widths from 320 to 1,024 pixels.
- **Marking.** I tried 13,000 answers to 250 invented names, with a syllable added or repeated, a word such as `singh` after the name, or a skipped syllable together with the other spellings. Only 27 blamed a piece that wasn't skipped. Those that I read can fairly be taken that way, as when a repeated उ gives `uu`.
- **Upgrading.** Progress that was saved by the builds of 9464ca3 and fbfa5d4 opens in this one. An old build's tab that's left open can't overwrite newer progress, and says that it couldn't save.
- **Storage.** With storage blocked, the page works and says that it can't save. A pasted name was in none of the browser profile's files afterward.
- **Input and looks.** I tried the keyboard alone, an input method, undo and dark mode. Phones and tablets were emulated, with no on-screen keyboard. "Device font" is still unseen.
