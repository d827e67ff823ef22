# Reviews

## 2027-01-09, at 4ffd3a7: no bug found

### What I tried
- **The answers.** I checked about 3,300 problems, made with `--hint --variations --out`, against a
  separate solver: the goal, the winning lead, every play, each heading, that a card with a "!" is the
  only one that will do, the explanations, the list of other defenses, the hint, and the cards in
  each picture. Most had 4 or 5 cards, 200 had 6, 29 had 7 and 5 had 8. All agreed.
- **The hint.** For 400 of those, with each choice of trumps, the text and pictures without `--hint`
  differ only by the hint's line.
- **The pictures.** In Chromium, 1,624 pictures, about 1,000 of them with 7 or 8 cards, had no words
  that overlap or leave the page. I looked at six by eye.
- **Saving.** I tried six runs saving one number at once (40 times), 200 runs stopped by a signal as
  they saved, a limit on file size, links, a pipe in a picture's place, odd folder names, and files
  whose names resemble pages. No problem was left beside another deal's solution or pages.
- **Options and output.** I tried the largest number, values out of range, and a full or closed output.
- **Not tried:** read-only files, since I could only run as root, who may replace them.

### For the owner to decide
1. **A sheet doesn't say which options made it.** `--number 8 --cards 6 --out board` saves a "No. 8"
   whose answer is the ♠3 or ♠2. If next week you run just `--number 8 --out board` for the solution,
   you get another "No. 8", whose answer is the ♥2, and it replaces both pictures with no warning.
   NOTES.md allows this.
2. **`--hint` sometimes gives no hint, and doesn't say so.** In `--number 428 --hint`, the ticket's
   rule gives "don't lead a club", which would leave only the winning ♥2. This is the open question
   in NOTES.md. It happened in 18 of 1,200 problems with five cards, and 29 of 1,500 with four.
3. **A member who knows how the hint is chosen can sometimes read the answer from it.** In
   `--number 5 --hint`, South has ♠J 10, ♥A and ♣K 2, and the hint names clubs. Spades would have won
   the tie, so the answer has to be the ♠J or ♠10. That works for 52 of 1,200 problems with five
   cards. The hint is the one that the ticket asks for, and the sheet doesn't give the rule.
4. **Eight cards can take over a minute, with nothing printed meanwhile.** `--number 154 --cards 8`
   took 90 s. The others among Nos. 1 to 290 took under a minute, and typically 6 s. README.md gave a
   minute as the most.
5. **"A top winner" can read oddly.** In trick 4 of No. 458, West discards the ♦A, and then North
   "has to throw away the ♦K, a top winner". In No. 464 with four cards, "North holds back the ♠A" on
   a trick that East ruffs anyway. Both fit the definitions in NOTES.md.
6. **A wider font spoils the legend.** With DejaVu Serif in place of Times, a colored patch covers
   the end of "won by North or South". The cards and lines of No. 108 were still easy to read.
7. **Four-card problems repeat.** Nos. 129 and 404 are the same deal, and Nos. 62 and 70 are the same
   but for the suits. A year of weekly problems has about one chance in five of such a pair. There
   was none among 1,200 problems with five cards.

## 2027-01-09, at 5dd538c: no bug found

A second review of the same code, which looked where the first didn't.

### What I tried
- **Long endings, high numbers and chosen trumps.** I made 3,270 problems with `--hint --variations
  --out`, with numbers from 1,000 to 999,999 and every choice of trumps. 480 had 6 cards, 240 had 7
  and 150 had 8. From each printed deal, a separate solver worked out the goal, the lead, the hint,
  every line and "!", which defenses make no difference, and each "has to" sentence. It used the
  program's rule for the obvious card. The text and the pictures' grids all agreed with it. No main
  line made its goal by just cashing top winners. The most that a run took was 59 s of processor time,
  and about 100 MB.
- **An earlier version.** The first finished version, de8c238, gives the same deals, lines and "!"s
  for 680 of those problems, of every size.
- **Printing.** I printed five sheets from Chromium to PDF. With its usual margins, a problem, a
  five-card solution and a page of variations each fit one sheet of A4. See 1 and 2 below for the rest.
- **Read-only files,** as root without its right to override permissions. With a read-only problem,
  solution, page or folder, the save fails with 1 and changes nothing.
- **Other things in the folder.** I tried names that aren't UTF-8, 200,000 other files, a hard link to
  a picture, a link in a draft's place, and paths through `..` and links. Nothing was lost, and a
  replaced picture keeps its permissions.
- **Options and surroundings.** I tried repeated, joined and misspelled options, other locales, an
  empty environment and one core. 200 runs without `--number`, ten at a time, chose 200 numbers.
- **The given cases.** All 24 print what's expected.

### For the owner to decide
The first review's seven still stand. These are new:
1. **A long solution can print with a trick cut in half.** `--number 5 --cards 8 --out board` saves a
   solution that Chromium prints on two sheets of A4. The break runs through the first trick of
   "♣5? Only 4 tricks", and the legend is on the second sheet. NOTES.md allows a longer page, but
   README.md doesn't mention it. All 150 solutions with eight cards were longer than A4, and 54 were
   about as long as this one. With seven cards, 43 of 240 were a little longer than A4. With fewer,
   none was.
2. **On US Letter paper, even the problem takes two sheets.** For `--number 8`, Chromium puts the last
   two lines of the rules on the second. The pictures have A4's proportions but no size on paper, so
   they also run onto a second sheet of A4 if the margins are set to none.
3. **"The only card that will do" can mean less than a member would think.** A "!" is judged against
   its line's result, as NOTES.md says, but the only target that the sheet sets is the goal. In No. 8
   the goal is 3. After the wrong lead of the ♦2, West's ♦K at trick 4 gets a "!", though the ♣Q also
   beats the goal, by holding North and South to 2 tricks and not 1. Of 1,200 problems with five cards,
   629 have such a "!". In 253, a variation has the like for North or South: after No. 8's "If East
   plays the ♣A to trick 2", South's ♣2 gets a "!", though the ♦2 also makes the goal.
