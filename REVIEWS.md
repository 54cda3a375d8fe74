# Reviews

## 2027-01-08, after the hair dryer (ef4fb72)

I found two bugs, both in the record of the steps. No run broke one of SPEC.md's three rules on the answers that were recorded.

### What was tried

- 400 random walks of 30 moves through the page, in the simulated browser. They drew from all the spills, fibers and labels, and mixed both ways of answering with changed patches, skips, stops, edits and reloads. Each screen was held to a separate account of the cloth: the three rules, the patches, the bleach warning, dampness and "It’s out". None failed.
- In Chromium: all 40 spills with every supply, which took 32 steps, at a phone's width and in print styles; two tabs that answer and fix the same step; a damaged save; and odd text in the search.
- Skipping, stopping and editing at a blow-drying, full storage, a double press on "Skip this one", and the gaps that README.md names.

The cases below are on cotton, machine wash warm, with no patch changed, unless they say otherwise. Both bugs were seen in Chromium.

### Bugs

**1. A blow-drying that was done is recorded as "Air drying", or not at all.**

Spill a white candle, with dish soap and the hair dryer. Scrape and blot; dish soap (gone); rinse. At step 4, "Blow-dry the spot, then look again", run the countdown to "Time’s up", and choose "No change" and no other mark. Then do one of these in place of "Continue".

| Press | What the page did |
|-|-|
| "Edit details", tick the fiber "Unknown", "Get advice" | Step 4 becomes "Let it dry, then look again". Give the same answers, and the note says "Air drying: spot unchanged". |
| "Any other mark: Yes", then "Edit details", and add cooking oil as that mark | The work goes on with dish soap. The final note lists the grease, which was heated, and only a later air drying. |
| "Stop here" | The note's last step is "Rinse". |

The right answer is a list of steps and a note that name the hair dryer, if only as "started but not finished". TICKET.md says that this must hold: "The record says how each drying was really done." Here the page had a finished countdown and every answer, and it dropped them without asking. The cleaner isn't told that the spot was heated, and no fix can put that right. README.md's line that a check takes the name that was showing warns only of the opposite slip.

**2. After "Skip this one", fixing a dry check leaves out a question that it had asked, and loses that answer.** This one is small, and errs on the safe side.

Spill blood, with white vinegar. Scrape and blot; cold water (no change); dry (spot fainter, protein gone when it's asked by name, no other mark). At the vinegar, press "Skip this one" and "No, none". The note says that only color may remain. Press "Fix last answers", and answer "Fainter" and no other mark again.

It should ask about the protein again, since README.md says that a fixed step's questions are asked "as they were first asked". It does so if the vinegar is unticked in the details. But after the skip it doesn't ask, "protein gone" vanishes from the step, and the note says that protein and color may remain.

### For the owner to decide

Each of these was seen. They follow README.md, or it leaves them open, but they could hurt someone.

1. **Should "Any other mark: Yes" outlast an edit?** With a white candle and ice, say "No change" to the ice. At the dry check choose "Yes", then edit the details and tick the warm iron. The page forgets the mark, and advises the iron: "Nothing is left that heat would set". Ticking the hair dryer at a damp check does the same. "Stop here" keeps that answer.
2. **Should a patch that the iron changed rule out other heat?** With a white candle on polyester, the iron changes its patch at its lowest setting. After dish soap and a rinse, the page advises the hair dryer, with no patch test, and then the tumble dryer. It also blow-dries silk and acetate marked "Hand wash", "Do not iron" and "Do not tumble dry", which README.md already asks about.
3. **Should the stain be out when the spot is unchanged?** Spill black coffee and urine, with vinegar and ammonia, and say "No change" to cold water. At the dry check, say "No change" for the spot, and "Gone" for the protein and the tannin, which are both asked by name. The page says "You saw nothing left on dry cloth", with a warm wash and the tumble dryer. That follows rule 11, but the answers contradict each other, and heat can't be undone.
4. **Should a look at the details cost a running countdown?** Once a product's patch is found fine, an edit that changes nothing records the step as "started but not finished", drops its timer, and asks for the product again. So does "Fix last answers" and then "Keep my answers".
5. **Should an added spill bring a dry check?** Give black coffee three goes of cold water and a dry check, all "Fainter". Add blood and white vinegar. The vinegar waits for the protein, and the work ends. README.md's way past this doesn't work, since the fixed check asks only about the tannin.
6. **Should the note say when something was tried?** A tumble dryer that's ticked after step 2 is listed under "Tried at first". And a hair dryer that was used beforehand can't be reported at all.
7. **Should a skipped supply stay unticked for the next stain?** After "Skip this one", the next stain has the hair dryer ticked again. But it's unticked if the details were opened and sent in between, even unchanged.

## 2027-01-08, a second look at the same code (f2dfb4e)

I found two more bugs. The first breaks SPEC.md's rule about rinsing. The code hasn't changed since the review above, so its bugs and questions still stand.

### What was tried

All of it was in Chromium, on the site that `stet release` builds.

- 300 random stains, each worked to its ending twice with the same presses: once with the hair dryer and once without. The steps and the endings agreed, though only 15 of the stains reached a blow-drying. On the way, 1,841 canceled edits and 1,208 fixes that gave the same answers each left the screen as it was.
- Two tabs on different screens, a frozen tab, leaving the page and coming back, and blocked storage. Only bug 1 came of it.
- Taking back a changed patch, a tick under "Tried" and the color, and leaving the iron or a rinse halfway.
- Double clicks and double taps on the buttons that change the screen, at five sizes. No second press changed the stain.
- The fiber table, dark mode, and everyday words in the search.

The cases below are on cotton, machine wash warm, with no patch changed, unless they say otherwise.

### Bugs

**1. A fix in a second tab forgets a product that's in the cloth, and another product is advised with no rinse.**

1. Spill blood, with ammonia and white vinegar. Scrape and blot; cold water (no change). Step 3 is "Ammonia, for the protein".
2. In a second tab, press "Fix last answers" and "No, none", which is true so far. Leave that tab open.
3. In the first tab, answer "No, it’s the same" about the ammonia's patch, and start its countdown.
4. In the second tab, finish the fix: "No, it’s the same", "Answer part by part", "Protein: Gone", "Continue".

The next step should be "Rinse out the ammonia", with the ammonia recorded as "started but not finished". That's what one tab does. SPEC.md says that "a rinse always separates two different cleaning products", and README.md says that a fix records a product's step once it's begun.

But both tabs go straight to "White vinegar, for the color", with no question or warning. The ammonia is in neither the list of steps nor the cleaner's note.

A changed patch is lost in the same way. Answer "Yes, it changed" at 3, where the page says "It won’t be suggested again", and "Protein: No change" at 4. The page advises the ammonia again.

**2. After a slip at the rinse's patch is put right, chlorine bleach and ammonia are left in the cloth for up to three other steps.**

Spill a white candle, with ice, and tick chlorine bleach and ammonia under "Tried". Step 1 is "Rinse out the ammonia and chlorine bleach". Answer "Yes, it changed" by mistake, and continue. Then press "Fix last answers" and "No, it’s the same". Unticking the changed patch in the details does the same.

The rinse should come next, as it did before the slip. No written rule gives that order. But the page has just said that "it isn’t safe to go on" with the bleach in the cloth, and that "the rinse still has to be done".

Instead, step 2 is "Ice, for the wax", with a 10-minute countdown. After "Fainter" each time, so are steps 3 and 4, and the rinse is step 5. The warning of poisonous fumes does show, but the page keeps the person working over that cloth for half an hour or more, and doesn't say to rinse it first.

### For the owner to decide

Each of these was seen. They follow README.md, or it leaves them open.

1. **Should an iron that's left halfway be recorded?** With a white candle and the warm iron, answer that its patch is fine and the spot is fainter. Then edit in gravy, and stop. The note's only step is "Scrape and blot", so the cleaner isn't told that the gravy was ironed. This is the first review's bug 1 with the iron, which no rule covers.
2. **Should half a rinse always count as wetting the cloth?** With a white candle and the warm iron, tick dish soap under "Tried" by mistake. Do the rinse and answer its questions, but untick the dish soap before "Continue". The page forgets the rinse, and advises the iron on the wet cloth, with no drying.
3. **How can someone say that they used a product again?** Tick chlorine bleach under "Tried", and rinse it out. If more is used, it's already ticked, and unticking and ticking it in one edit changes nothing. Dish soap is advised with no rinse and no warning.
4. **Should the search take words one by one, and put an exact name first?** "candle wax", "red candle", "olive oil" and "eggs" offer only "Something unknown". That has no wax, so a candle gets neither the ice nor the iron. Typing "tea" and Enter picks "Milky coffee".
