# Reviews

## 2027-01-09, at 277bc53
One small bug, in which of two fitting sizes comes first. No box named a size that doesn't fit the
ranges as they were read, no count was wrong, and nothing panicked.

### What was tried
- About 9,400 runs on random stocks with sizes far apart, at 1 to 50 sheets, with every page read back
  in exact numbers. About 16,900 more, for a row or a column that adds too little, and for a chart
  that gets worse with more sheets.
- Some 40 spellings of a range, odd counts, quotes, line ends, byte order marks, accents, HTML in
  names, files cut short or joined, the same rows twice, and the largest ranges and counts.
- Links to the stock, the folder and a page, a pipe for the stock, a page as the stock, a full disk
  under the summary, and eight runs at once into one folder.
- 480,000 rows took 1.5 s. A shop with 80 makers took 2 s, and at most 31 s with extreme options.

### Bugs
**1. An exact tie doesn't always go to the earlier row.** It's minor, since both sizes fit.

    gear,maker,model,size,owned,Height,Weight
    Wetsuits,Tidewell,Breaker,L,5,170-180 cm,60-70 kg
    Wetsuits,Tidewell,Breaker,M,5,165-175 cm,60-70 kg

- Right answer: with no options, the metric box for "170 to under 175 cm" says L, or M. The shop owns
  five of each, their ranges are equally wide, and each is 2.5 cm off center. NOTES.md gives such a
  tie to the earlier row of the file.
- What it did: the box says M, or L, whichever row comes first.
- It isn't that "under" favors the smaller size. With L at 173-185 cm and M at 165-177 cm, the box for
  "173 to under 177 cm" does follow the file's order.

### For the owner to decide
None of these is counted as a bug. Each run exits with 0, and has the headings above.

1. **Should a height in decimal feet be refused?** `5.10-6.2 ft`, meant as 5'10"-6'2", is read as a
   decimal, as README.md warns. The chart then offers that size from 5'1.5", with no warning.
2. **Should a very wide range get a warning?** Only those over 10 m or 1,000 kg are caught. Beside S
   (160-170 cm, 50-60 kg) and M (170-180 cm, 60-70 kg), an L with `1.80-190 cm` and 70-80 kg makes the
   chart one box, for "2 to 190 cm". One with 180-190 cm and `70-800 kg` does likewise, "covering
   97%". The only sign in the summary is "leaving off 2 sizes".
3. **Should names that look alike be one size?** O'Neill Reactor M (4 owned) and O’Neill Reactor M
   (6 owned), with a curly apostrophe, aren't added up. They get two tags and no line, and the box
   says "O’Neill Reactor M or O'Neill Reactor M", which pushes out another maker's real fallback (3
   owned). The Turkish IŞIK and Işık aren't added up either, though they differ only in case.
4. **Should a ditto mark be refused?** A spreadsheet saves one as `""""`, which is read as a name.
   Under gear, it starts a chart titled `"`, and the wetsuits' list says that nothing fits that size's
   people. Under maker and model, two makers' L with the same ranges are added up as `" " L`.
5. **Should a unit in a heading be refused?** README.md says to leave it out. With `Height (cm)` and
   `Weight (kg)`, the customary chart has "Weight (kg)" beside "111 to 132 lb".
6. **May a further sheet take a size off another one?** With these rows, the metric chart covers 98%
   at `--sheets 3` and 97% at `--sheets 4`. Size 5 gets a sheet, but size 0 drops off the sheet for
   "145 cm or more", and is listed as left off. The score fell like this on 3 of about 4,000 random
   stocks, once from 90% covered to 85%, and on none of the 297 that were like a real shop's.

       W,M0,B,0,1,173-176 cm,76-78 kg
       W,M2,B,2,1,126-128 cm,39-44 kg
       W,M0,B,3,10,145-148 cm,45-50 kg
       W,M1,B,4,50,90-95 cm,5-25 kg
       W,M2,B,5,2,54-55 in,55-57 kg
       W,M0,B,6,10,108-120 cm,13-33 kg
       W,M2,B,8,50,68-80 in,84-85 kg
       W,M0,B,9,10,195-196 cm,99-159 kg
