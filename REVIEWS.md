# Reviews

## 2027-01-09, at 277bc53
One small bug, in which of two fitting sizes comes first. No box named a size that doesn't fit the
ranges as they were read, no count was wrong, and nothing panicked.

### What was tried
- About 9,400 runs on random stocks with sizes far apart, at 1 to 50 sheets, with every page read back
  in exact numbers. About 16,900 more, for a row or a column that adds too little, and for a chart
  that gets worse with more sheets.
- Some 40 spellings of a range, odd counts, quotes, line ends, byte order marks, accents, HTML in
  names, files cut short or joined, the same rows twice, and the largest ranges and counts.
- Links to the stock, the folder and a page, a pipe for the stock, a page as the stock, a full disk
  under the summary, and eight runs at once into one folder.
- 480,000 rows took 1.5 s. A shop with 80 makers took 2 s, and at most 31 s with extreme options.

### Bugs
**1. An exact tie doesn't always go to the earlier row.** It's minor, since both sizes fit.

    gear,maker,model,size,owned,Height,Weight
    Wetsuits,Tidewell,Breaker,L,5,170-180 cm,60-70 kg
    Wetsuits,Tidewell,Breaker,M,5,165-175 cm,60-70 kg

- Right answer: with no options, the metric box for "170 to under 175 cm" says L, or M. The shop owns
  five of each, their ranges are equally wide, and each is 2.5 cm off center. NOTES.md gives such a
  tie to the earlier row of the file.
- What it did: the box says M, or L, whichever row comes first.
- It isn't that "under" favors the smaller size. With L at 173-185 cm and M at 165-177 cm, the box for
  "173 to under 177 cm" does follow the file's order.

### For the owner to decide
None of these is counted as a bug. Each run exits with 0, and has the headings above.

1. **Should a height in decimal feet be refused?** `5.10-6.2 ft`, meant as 5'10"-6'2", is read as a
   decimal, as README.md warns. The chart then offers that size from 5'1.5", with no warning.
2. **Should a very wide range get a warning?** Only those over 10 m or 1,000 kg are caught. Beside S
   (160-170 cm, 50-60 kg) and M (170-180 cm, 60-70 kg), an L with `1.80-190 cm` and 70-80 kg makes the
   chart one box, for "2 to 190 cm". One with 180-190 cm and `70-800 kg` does likewise, "covering
   97%". The only sign in the summary is "leaving off 2 sizes".
3. **Should names that look alike be one size?** O'Neill Reactor M (4 owned) and O’Neill Reactor M
   (6 owned), with a curly apostrophe, aren't added up. They get two tags and no line, and the box
   says "O’Neill Reactor M or O'Neill Reactor M", which pushes out another maker's real fallback (3
   owned). The Turkish IŞIK and Işık aren't added up either, though they differ only in case.
4. **Should a ditto mark be refused?** A spreadsheet saves one as `""""`, which is read as a name.
   Under gear, it starts a chart titled `"`, and the wetsuits' list says that nothing fits that size's
   people. Under maker and model, two makers' L with the same ranges are added up as `" " L`.
5. **Should a unit in a heading be refused?** README.md says to leave it out. With `Height (cm)` and
   `Weight (kg)`, the customary chart has "Weight (kg)" beside "111 to 132 lb".
6. **May a further sheet take a size off another one?** With these rows, the metric chart covers 98%
   at `--sheets 3` and 97% at `--sheets 4`. Size 5 gets a sheet, but size 0 drops off the sheet for
   "145 cm or more", and is listed as left off. The score fell like this on 3 of about 4,000 random
   stocks, once from 90% covered to 85%, and on none of the 297 that were like a real shop's.

       W,M0,B,0,1,173-176 cm,76-78 kg
       W,M2,B,2,1,126-128 cm,39-44 kg
       W,M0,B,3,10,145-148 cm,45-50 kg
       W,M1,B,4,50,90-95 cm,5-25 kg
       W,M2,B,5,2,54-55 in,55-57 kg
       W,M0,B,6,10,108-120 cm,13-33 kg
       W,M2,B,8,50,68-80 in,84-85 kg
       W,M0,B,9,10,195-196 cm,99-159 kg

## 2027-01-09, second review, at 979b2bf
One new bug: a damaged line end after the headings loses the first row, with no warning. It needs a
file that was joined or edited by hand. The code is as it was for the review above, so that review's
bug and six questions are still open. There are no new questions.

### What was tried
- 330 shops with 2 to 40 makers, children's sizes and whole-number gaps, at 1 to 10 sheets, with and
  without `--close-gaps`. Each was run again with one thing changed:
  - Multiplying every count by 1,000, or adding a model with none owned, changed no chart.
  - One more sheet, or `--rows 12 --columns 9 --min-gain 0`, never lowered the score.
  - Swapping the two measurements of a one-sheet chart never changed its score.
  - Shuffling the rows changed the score once, by 0.5%, with 40 makers.
- In those shops, no chart had two rows or columns alike side by side, or an edge that only says Ask.
  The lost-coverage drawings match the boxes and the lists. With up to 12 makers, every page was read
  back.
- 1,296 mixes of line ends and blank lines, and some 60 more odd files: quotes typed by hand, UTF-16,
  NUL bytes, cells in the wrong column, a row of totals, and the line that a mistake is reported by.
- Some 35 command lines, with odd folder names, missing parent folders and the largest options.
- 600 runs that were sent an interrupt or killed at a random moment. Each page was whole, though some
  folders had both old and new ones. The next run mended that, and removed what was left behind.
- 4,500 sizes at four sheets, 60 kinds of gear at three, and 20,500 near-identical sizes each took
  under 30 s. A million blank rows, or 16,384 columns, took at most 2 s.
- Not tried: how the pages look or print, since there was no browser. So nobody knows yet whether a
  chart of 8 rows with long names fits on one piece of paper.

### Bugs
**1. A first row that's joined to the headings is lost, and the run exits with 0.** This happens when
a file of headings with no final newline is put in front of a file of rows:

    printf 'gear,maker,model,size,owned,Height,Weight,Torso,Hips' > stock.csv
    echo 'Wetsuits,Tidewell,Breaker,M,6,170-180 cm,65-78 kg' >> stock.csv
    echo 'Wetsuits,Tidewell,Breaker,M,4,170-180 cm,65-78 kg' >> stock.csv

- Right answer: refuse the file by line 1, since "170-180 cm" and "65-78 kg" aren't headings. The
  ticket says that every piece of gear in an accepted file is counted exactly once, and this file has
  ten. The program does refuse a first row that a stray quote joins to the headings, and two later
  rows that are joined to each other.
- What it did: it exits with 0, the tag says "4 owned", and there's no "is on 2 rows" line. Nothing
  in the summary or on any page shows that a row was dropped. Only if a chart uses the last column is
  there a sign, in a heading such as "WeightWetsuits".
- A size that's on one row vanishes. With the first line end deleted from example/stock.csv, Tidewell
  Breaker XS is lost, and the wetsuits' metric coverage goes up from 90% to 94%.
- The first row is lost in the same way if the headings end with a lone CR, in a file that has LF or
  CRLF elsewhere and begins with a blank line. Of the 1,296 mixes, those 75 were the only ones that
  were accepted with a row missing.
