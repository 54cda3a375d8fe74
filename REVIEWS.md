# Reviews

## 2027-01-08, after the hair dryer (ef4fb72)

I found two bugs, both in the record of the steps. No run broke one of SPEC.md's three rules on the answers that were recorded.

### What was tried

- 400 random walks of 30 moves through the page, in the simulated browser. They drew from all the spills, fibers and labels, and mixed both ways of answering with changed patches, skips, stops, edits and reloads. Each screen was held to a separate account of the cloth: the three rules, the patches, the bleach warning, dampness and "It’s out". None failed.
- In Chromium: all 40 spills with every supply, which took 32 steps, at a phone's width and in print styles; two tabs that answer and fix the same step; a damaged save; and odd text in the search.
- Skipping, stopping and editing at a blow-drying, full storage, a double press on "Skip this one", and the gaps that README.md names.

The cases below are on cotton, machine wash warm, with no patch changed, unless they say otherwise. Both bugs were seen in Chromium.

### Bugs

**1. A blow-drying that was done is recorded as "Air drying", or not at all.**

Spill a white candle, with dish soap and the hair dryer. Scrape and blot; dish soap (gone); rinse. At step 4, "Blow-dry the spot, then look again", run the countdown to "Time’s up", and choose "No change" and no other mark. Then do one of these in place of "Continue".

| Press | What the page did |
|-|-|
| "Edit details", tick the fiber "Unknown", "Get advice" | Step 4 becomes "Let it dry, then look again". Give the same answers, and the note says "Air drying: spot unchanged". |
| "Any other mark: Yes", then "Edit details", and add cooking oil as that mark | The work goes on with dish soap. The final note lists the grease, which was heated, and only a later air drying. |
| "Stop here" | The note's last step is "Rinse". |

The right answer is a list of steps and a note that name the hair dryer, if only as "started but not finished". TICKET.md says that this must hold: "The record says how each drying was really done." Here the page had a finished countdown and every answer, and it dropped them without asking. The cleaner isn't told that the spot was heated, and no fix can put that right. README.md's line that a check takes the name that was showing warns only of the opposite slip.

**2. After "Skip this one", fixing a dry check leaves out a question that it had asked, and loses that answer.** This one is small, and errs on the safe side.

Spill blood, with white vinegar. Scrape and blot; cold water (no change); dry (spot fainter, protein gone when it's asked by name, no other mark). At the vinegar, press "Skip this one" and "No, none". The note says that only color may remain. Press "Fix last answers", and answer "Fainter" and no other mark again.

It should ask about the protein again, since README.md says that a fixed step's questions are asked "as they were first asked". It does so if the vinegar is unticked in the details. But after the skip it doesn't ask, "protein gone" vanishes from the step, and the note says that protein and color may remain.

### For the owner to decide

Each of these was seen. They follow README.md, or it leaves them open, but they could hurt someone.

1. **Should "Any other mark: Yes" outlast an edit?** With a white candle and ice, say "No change" to the ice. At the dry check choose "Yes", then edit the details and tick the warm iron. The page forgets the mark, and advises the iron: "Nothing is left that heat would set". Ticking the hair dryer at a damp check does the same. "Stop here" keeps that answer.
2. **Should a patch that the iron changed rule out other heat?** With a white candle on polyester, the iron changes its patch at its lowest setting. After dish soap and a rinse, the page advises the hair dryer, with no patch test, and then the tumble dryer. It also blow-dries silk and acetate marked "Hand wash", "Do not iron" and "Do not tumble dry", which README.md already asks about.
3. **Should the stain be out when the spot is unchanged?** Spill black coffee and urine, with vinegar and ammonia, and say "No change" to cold water. At the dry check, say "No change" for the spot, and "Gone" for the protein and the tannin, which are both asked by name. The page says "You saw nothing left on dry cloth", with a warm wash and the tumble dryer. That follows rule 11, but the answers contradict each other, and heat can't be undone.
4. **Should a look at the details cost a running countdown?** Once a product's patch is found fine, an edit that changes nothing records the step as "started but not finished", drops its timer, and asks for the product again. So does "Fix last answers" and then "Keep my answers".
5. **Should an added spill bring a dry check?** Give black coffee three goes of cold water and a dry check, all "Fainter". Add blood and white vinegar. The vinegar waits for the protein, and the work ends. README.md's way past this doesn't work, since the fixed check asks only about the tannin.
6. **Should the note say when something was tried?** A tumble dryer that's ticked after step 2 is listed under "Tried at first". And a hair dryer that was used beforehand can't be reported at all.
7. **Should a skipped supply stay unticked for the next stain?** After "Skip this one", the next stain has the hair dryer ticked again. But it's unticked if the details were opened and sent in between, even unchanged.
