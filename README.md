# Get This Stain Out

A stain adviser that runs in the browser, with no server. Tell it what was spilled, what the care label says, what has been tried and which supplies you have. It proposes one treatment, asks whether a hidden test patch changed and what remains, and chooses the next step from your answers. It ends with washing directions, or with a note for a cleaner that you can copy or print. Your work is saved in the browser, so you can close the page while the cloth dries.

It's written in Stet, whose pages are experimental, and has only been tried in Chromium. Its tables are common household advice. No textile expert has reviewed them, and the proofs show that the page obeys them, not that they're right.

    stet run --watch    # serves it at http://127.0.0.1:8080, and needs Node 22.15 or later
    stet prove          # proves the claims
    stet test           # runs the tests
    stet release        # writes the site to site/dist

## The owner's rules

1. **An unknown mark.** Every dry check also asks "Any other mark?". After "Yes" or "Can’t tell", an unknown mark may remain until a later dry check says "No". Taking a spill away once a step is recorded leaves the same doubt, and the page then asks for a dry check when it has no remedy to offer, unless you've stopped. While the doubt lasts, no heat is advised, the stain isn't out, and the note lists the mark and asks for no heat. No remedy is chosen for it. A dry check that was saved before the page asked this counts as "No".
2. **Chlorine bleach.** While it's unrinsed, every step and ending has a warning. That names any unrinsed product which may never follow it, and says that they can give off poisonous fumes. If the bleach can't be rinsed out, the work ends at once, with the note, that reason and no supply to fetch.
3. **Leaving a step,** in any tab, never loses a product, a changed patch, a use of heat or another mark that you've reported. [Leaving a step](#leaving-a-step) says how.
4. **A garment with no label** keeps its hand wash. If water has passed no patch test, the washing directions begin with one, and say to go to a cleaner if it changes.
5. **The steps don't give up early.** They never end while a safe remedy at hand could still help, unless you've stopped, two patches have changed, or chlorine bleach can't be rinsed out. If you stop, the last rinse still comes before the note.
6. **The form** says so when a saved stain can't be read. Its search matches from the start of a word. After an example, starting over brings back your own supplies.
7. **A new or changed line of directions** fails a check until someone has approved it.
8. **One answer for the spot.** A step asks "How does the spot look?", and the answer counts for every part that it would have asked about. "Answer part by part" swaps to a question for each, and only the answers that are showing count. A step opens the way you last answered, and at first on the whole spot. The note and the list of steps give that answer as one, and then any part that was asked about by name.
9. **The dry check compares** with the last dry check, or else with the original stain. "No change", which a saved "Still there" now is, means that each remedy whose step covered that part since the last dry check has done all that it can for it. "Fainter" leaves them their goes. After a remedy is answered for the whole spot, a dry check comes before the work runs out, even on dry cloth.
10. **While you can't tell.** A part that you last answered "Can’t tell" about, wet or dry, gets only the gentle remedies that have had no finished go. They are cold water, dish soap, enzyme detergent and glycerin. The part may still remain, and holds back whatever would set it. "Can’t tell" at a dry check doesn't itself bring another check.
11. **Asking by name.** If a remedy at hand could help, but waits only for parts that it would set, then after "Fainter" or "No change" for the spot, a dry check needs an answer for each of those parts, and says which remedy waits. That answer overrides the spot's. Dampness, rinsing and unknown marks are ignored here.
12. **"It may be out. Wash it cold."** is the ending if the work runs out, every part that may remain was last answered "Can’t tell" at a dry check, no unknown mark may remain, and there's a wash to offer. The cold directions come before the note, with no supply to fetch.
13. **The plan gives its time.** Each step ahead, including the one that's showing, counts five minutes plus its countdown. Each dry check of damp cloth without the hair dryer is also a drying, which takes hours.
14. **An edit** says that your steps are kept, and "Cancel" returns with nothing changed. **The color and the garment** start unchosen, and the note leaves out what's unchosen. **The picture** shows an unknown mark.
15. **The hair dryer** is a supply, but no remedy, and never one to fetch. With it ticked, a dry check of damp cloth is "Blow-dry the spot, then look again", on its lowest heat, with a 10-minute countdown and no patch test, wherever heat is safe. There's no cool-air step. Its questions and answers are those of any dry check, so the steps come in the same order and reach the same ending. "Skip this one" unticks it. The plan, the list of steps and the note name it, and a recorded check keeps its name whatever is ticked or fixed later.
16. **A product that you tried** comes out before any other step. While one that's ticked under "Tried" is in the cloth and can be rinsed, the next step is a rinse or cold water, however you got there, even after one of its own goes.
17. **A patch that the iron changed** rules out the hair dryer and the tumble dryer, until you untick it or fix that answer. The wash stays as it was.

## Leaving a step

You leave a step by skipping it, stopping, pressing "Keep trying", editing the details, or opening or finishing a fix in any tab.

- **A changed patch** is always recorded.
- **A product, cold water, the iron or the hair dryer** reads "started but not finished" if it was used. An answer about its patch shows that it was. Without one, the page asks. A fix asks again as it's finished, if the work has gone on in another tab since it was opened.
- **"Yes" or "Can’t tell" about another mark** counts, and the check reads "started but not finished". It's named "Air drying" unless you say that you used the hair dryer.
- **An unfinished step** rinses nothing, dries nothing, is no dry check, and uses up none of a remedy's three goes. A wet one leaves the cloth damp. Its other answers and its timer are dropped.

## When the hair dryer is held back

It's heat, so the rules about heat outrank rule 15. The cloth dries in the air, and "What not to reach for" says why, if:

- a part that heat would set hasn't been seen gone from dry cloth, or an unknown mark may remain;
- a product can't be rinsed out;
- the label says "dry clean only", "Do not iron" or "Do not tumble dry", or there's no label;
- the garment has a fiber that's spared the iron or the tumble dryer, which is any but cotton, linen and polyester; or
- the iron has changed a test patch.

A check is recorded under the name that was showing when you answered it. So if you dry the spot in the air after all, press "Skip this one" first.

## How the brief was read

The owner has accepted these readings.

- **A part "may remain"** until you report it gone from dry cloth, since wet cloth hides grease and sugar. "Can’t tell" never counts as gone.
- **A step "covered" a part** if it was finished and asked about that part, by name or as one of the spot's. A part that already looked gone wasn't covered.
- **Which remedies wait** at a dry check is judged as if the spot's new answer stood for every part. So a part that only looked gone is asked about by name, and none is asked about for a remedy that this answer retires, or after two changed patches.
- **"The way I last answered"** goes by this stain's steps. A new stain opens on the whole spot, and one that was saved part by part opens that way.
- **An earlier version's saved form** that has no fiber ticked and still says "blue shirt" counts as unchosen. With nothing chosen, the picture is of plain cloth.
- **A cleaning product** includes powders, the last wash's detergent and a drop on the test patch. Whatever was tried beforehand is taken to be unrinsed. A cold water treatment counts as a rinse. What a wash leaves is called "laundry detergent", and is rinsed only from the spot and the seam that's used for test patches. A soak reaches the whole garment, so it begins by rinsing out the rest.
- **"Dry clean"** and a missing label allow sponging, but no soak or bleach. With no label, the last wash is by hand, and only for fibers that could take a machine. **"Dry clean only"** allows nothing wet. A garment that can't be washed gets a note even when its stain is out.
- **"Fix last answers"** asks a step's questions again, with no directions, since the step may no longer be safe. If a step stopped at its patch by a slip, you can leave it as "started but not finished".
- **A rinse that stopped at its test patch** has cleared nothing. If you fix that answer while a product is in the cloth, the step reads "started but not finished", and the rinse still has to be done.
- **A rinse that's left halfway** is asked about and recorded too, unless the cloth is already taken to be damp. A step that stopped at a changed patch is unfinished as well, so it costs no go if you untick that.
- **Water has passed its patch test** once a rinse or a cold water step is finished.
- **Two changed patches** end the remedies, but a spill that's taken away still brings its dry check. Bleach that can't be rinsed ends even that, and is the reason given even if the stain is out.
- **A step's unsent answers and its timer** are saved and shared between tabs. They're dropped when the steps or the details change, except for what [leaving a step](#leaving-a-step) records.
- **There's no advice without a spill and a fiber.** A saved stain that lacks one keeps its steps, and asks you to edit the details.

## Editing the details

"Edit details" keeps every step and its answers, even over a reload. Changes to the supplies, the fibers, the label and the color apply from the next step on. There are two things that the page can't know.

- **When an added spill landed.** So each of its parts is "still there" until you report it gone again, even one that was gone before or that you couldn't tell about. Taking a spill away drops the parts that no other spill has, leaves the rest as they are, and may leave an unknown mark.
- **When something newly ticked under "Tried" was used.** So it counts as just used. A product needs a rinse, whatever rinses came before it, and anything wet leaves the cloth damp.

A remedy that you add after the last dry check brings no new check. So if it would set a part that may remain, it goes on waiting, even though that check never asked about the part by name. If the part is gone, and its spill was listed by then, press "Fix last answers", then "Answer part by part", and say so.

A remedy gets no extra goes from an edit, even for a new spill. A changed patch rules its treatment out until you untick it, and its step still shows your answer. If you had stopped, you stay stopped until you press "Keep trying".

"Cancel" goes back to the step as you left it, with its unsent answers and its timer. The one exception is if you answered "Yes, some has" or "Yes, I used it" on your way to the edit. That step stays recorded as "started but not finished", since the page mustn't forget what has touched the cloth.

## Known limits

[REVIEWS.md](REVIEWS.md) has the steps for each.

- After "Skip this one", fixing a dry check can leave out a part that it had asked about by name, which may then remain again.
- "Gone" for each part that's asked about by name can call the stain out and allow heat, even beside "No change" for the spot.
- Once a step is begun, opening a fix or sending an edit ends it and drops its countdown, even if you change nothing.
- A spill that's added after the last dry check brings no new one, so a remedy that would set it can wait until the work ends.
- The note lists all that's ticked under "Tried" as "Tried at first", even what was used later.
- A hair dryer that you used before you came to the page can't be ticked under "Tried", so the note leaves it out.
- A skipped supply is ticked again for the next stain, unless you've edited the details since.
- Half a rinse of cloth that's taken to be damp isn't recorded, so if you then untick what wetted it, the iron can be advised on wet cloth.
- Using a tried product again can't be reported in one edit, so it gets no new rinse or warning. Untick it in one edit, and tick it in the next.
- The search takes your words as one phrase, so "candle wax" offers only "Something unknown", which has no wax. "tea" lists "Milky coffee" first.
- A product that's ticked under "Tried" is rinsed out after each of its own goes, so it takes extra rinses. Cornstarch also takes an extra drying before each further go.
- The cleaner's note names unrinsed bleach and ammonia, but doesn't warn of their fumes.

## What's proved

The proofs are about what the page has recorded: the details, and each step with its answers. [Where the proofs stop](#where-the-proofs-stop) says what that leaves out.

### The safety rules

These hold for any spill, garment, answers and edits. They cover each step that's chosen, each supply that you're told to fetch, and the wash, dryer and iron at the end. The first three are in [promises.stet](site/src/rules/promises.stet), and the rest in [precautions.stet](site/src/rules/precautions.stet). Nothing is advised for a stain that has no spill or no fiber.

1. Nothing is advised that the page's table forbids for any fiber in the garment.
2. A product is only advised once a rinse has followed every different product that you've reported using.
3. Heat, which includes the hair dryer, waits until every part that it would set was last reported gone at a dry check, with no spill of it added since. It also waits while an unknown mark may remain.
4. Nothing is advised that has changed a test patch, nothing wet if water has, and neither dryer if the iron has, unless you've unticked that.
5. A treatment that's listed as setting a part waits until that part was last reported gone, on wet cloth or dry.
6. After chlorine bleach, there's no ammonia, vinegar, alcohol, acetone, peroxide or oxygen bleach, even after a rinse.
7. The care label and its warnings are obeyed, so a "dry clean only" garment is never wetted or heated. With no label, there's no heat, bleach or machine. Peroxide is only for whites. "Do not iron" and "Do not tumble dry" each rule out the hair dryer too.
8. The iron, the hair dryer and the tumble dryer wait for a rinse after every product that you've reported.
9. Cornstarch and the iron wait until drying has followed every wet step that's recorded, finished or not.
10. A remedy is only advised if it lifts a part that doesn't look gone. A part that you can't tell about only counts if the remedy is gentle and has had no finished go.

### The other rules

- **The steps** use only supplies that are at hand. They don't end with a product in the cloth, unless it's leather or "dry clean only", water changed a patch, or a spill or a fiber is missing.
- **A product that's ticked under "Tried"** is rinsed out by the next step, if it's in the cloth and can be rinsed.
- **They don't give up early,** unless you've stopped, two patches have changed, or chlorine bleach can't be rinsed out.
  - They go on while a safe remedy at hand could help. That's one that has had fewer than three finished goes, and has a part to work on under safety rule 10. A part doesn't count if it was unchanged after that remedy, or at the next dry check.
  - They don't end until a dry check has followed the last wet step, removed spill or answer for the whole spot.
- **The hair dryer** is only advised for damp cloth, and is never a supply to fetch. It's never advised where a fiber or a warning rules out the iron or the tumble dryer, after the iron has changed a patch, or after any two changed patches. If it's ticked, a dry check of damp cloth uses it unless a safety rule forbids that. The same details and recorded answers give the same next step, ending and wash, with it or without, but for the way of drying ([hair_dryer_proof.stet](site/src/rules/hair_dryer_proof.stet)). That both kinds of check record the same answers for the same presses is only tested.
- **Chlorine bleach** has a warning exactly while it's unrinsed. Naming the other products in that warning is only tested. If the bleach can't be rinsed, there's no step and no supply to fetch, and it's the ending's reason.
- **The ending** calls the stain out exactly when every part was last reported gone at a dry check, with no spill of it added since, no unknown mark may remain, and there's no bleach that can't be rinsed. "It may be out" is given exactly as the owner's rule 12 says. The choice among the other endings is only tested, such as "Now wash it" or "Tell your cleaner" for a stain that's out.
- **The wash** is cold, with no dryer or iron, while a part or an unknown mark may remain. A garment that's labeled for a machine or hand wash gets one, if it can be rinsed, has no product left in it and has no changed patch. A wash has a patch test exactly when there's no label and water hasn't passed one. That a garment with no label gets its hand wash is only tested.
- **The questions.** Every step with a product or the iron has a patch test, and no dry check has one. The last wash and ironing aren't steps. A dry check asks about every part that may remain, and about any other mark. Which way a step opens, and which parts are asked about by name, are only tested.
- **The answers** to a finished step are recorded as you gave them, and the spot's answer stands for each part that wasn't asked about by name. No part is gone unless you said "Gone" of it or of the spot, and no product is rinsed out unless you said so. A part that you couldn't tell about stays so until you answer for it again, or add a spill of it.
- **A dry check's name** is the one that was showing when you pressed "Continue", and no later fix or edit changes it. That it's how the cloth was really dried isn't proved.
- **What's recorded of a step that's left** has each product, changed patch, use of heat and other mark in its answers. If it wasn't used, there's only that mark, under "Air drying". It changes no earlier step, rinses nothing, dries nothing and uses up no go. That each way of leaving asks its question and makes this record is only tested.
- **Fixing an answer** changes only that step's answers, and takes no product out of the cloth.
- **An edit** keeps every recorded step, with its answers about the patch and the stain. One that changes nothing leaves the record as it was.
  - It forgets no product unless you untick it under "Tried", which reopens with only your own ticks.
  - An added spill's parts are "still there", and no other part changes. What's newly ticked under "Tried" counts as just used.
  - It raises the doubt about an unknown mark exactly when it takes a spill away after a step, and never settles a recorded doubt.
- **The words** of a step, and the washing directions, use no listed word for another product, or for heat or water that the treatment doesn't have.
- **The tables.** Which parts heat sets, what else sets a part, and which treatments are hot, wet or products are each said twice, and the two agree. Whatever is forbidden for any fiber but leather is forbidden for an unknown one too. The hair dryer is forbidden for exactly the fibers that are spared the iron or the tumble dryer.

### Where the proofs stop

- The step on the screen isn't recorded until it's finished or left, and a fix's answers only count once you press "Continue". If two tabs save within a few milliseconds, one change can be lost.
- Writing and saving the record, and drawing the advice and its warnings, are only tested. Damaged saved text can make the steps end early, or differ with the hair dryer.
- The proofs treat the garment as one place. That a rinse reaches wherever the next product will go is only tested, as is sponging a garment that can't be washed.
- They take on trust which parts a remedy lifts, which parts a spill has, and the cells of the fiber table.
- The claims about words go by the lists in [mentions.stet](site/src/words/mentions.stet), which also let off a few phrases such as "don’t iron it". A product or a source of heat under another name would get past them, which is why lines also have to be approved. They leave out the headlines, the products that the bleach warning names, and the lines in which a rinse says where else to rinse.
- "The plan, if all goes well" supposes that each step works, so it can list a step before that's safe. It names any part or unknown mark that the step would set if it were done now, which is only tested.

## What's only tested

- That the steps come in a useful order, and reach an end. A remedy is repeated while it helps, up to three times. A product that was already tried goes last. Two changed patches end the remedies. Cornstarch and the iron wait until anything wet under "Tried" has dried.
- Which parts a dry check asks about by name. [A plain model](site/src/rules/slow_model.tests) checks those, the order of the remedies, the way of drying and the ending, for any mix of answers about white cotton.
- That each step's reason, caution, preparation, patch test and directions, and the washing directions, are word for word those in [approved.tests](site/src/words/approved.tests). To approve a new or changed line, read it, and write it there.
- The cells of the fiber table, and which parts each spill has.
- All that's drawn, and the rest of the wording: the headlines, the note, why something is held back, the plan and its time, the picture, the timer, the search and the fiber table.
- Adding your answers to the history, skipping and stopping, saving, and sharing a stain between tabs. [Two tests](site/src/views/wanderer.tests) mix steps, detours, edits and reloads. They hold each screen to the first three rules, and the list of steps to how each drying was done.
- Leaving a step. [These tests](site/src/views/leaving.tests) leave each product, patch, dry check and use of heat from a second tab, by each button and by finishing a fix.
- Holding on to the work while the details are open, canceling an edit, asking a fixed step's questions as they were first asked, and opening a stain that an earlier version saved.

Printing has only been checked by hand, and the timer makes no sound.

## The code

| In site/src | What it has |
|-|-|
| rules/ | The tables, the history and the planner. The planner wishes for steps, and safety.stet decides |
| words/ | The directions, the reasons and the cleaner's note |
| views/ | The screens, with their styles and page tests |
| desk.stet | The saved state |

The page uses Stet's look, tabs, MultiSelect, dialogs, toasts, icons and data table. It leaves two parts that might have fitted. extra/undo would forget a product that's really in the cloth, so only answers can be corrected. Tooltips need a pointer or a keyboard, so the table gives its reasons at a press, which works on a phone.
