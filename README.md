# Get This Stain Out

This page helps you get a stain out of a garment. Most spills have several parts, such as grease, protein and color, and treating one can set another. So the page proposes one treatment at a time, asks what it left, and chooses the next from your answers. It ends with washing directions, or with a note for a cleaner that you can copy or print.

Its tables are common household advice, and **no textile expert has reviewed them.**

## Try it

The page is written in Stet and has no server. It saves your work in the browser, so you can close it while the cloth dries. You need Stet, and Node 22.15 or later.

    stet run --watch

Open http://127.0.0.1:8080, and take some oil out of a cotton shirt.

1. Press "Cooking oil", and then "Next".
2. Choose "Cotton" and "Machine wash warm", and press "Next".
3. Nothing has been tried, so press "Next" again.
4. Tick "Dish soap", and press "Get advice".
5. Give these answers, and press "Continue" after each step.

| The page says | You answer |
|-|-|
| Scrape and blot | There's nothing to answer. |
| Dish soap, for the grease | "No, it’s the same" for the patch, and "Gone" for the spot |
| Rinse out the dish soap | "No, it’s the same", and "No suds, powder or smell are left" |
| Let it dry, then look again | "Gone" for the spot, and "No" for any other mark |

The page then says "It’s out. Now wash it.", and gives directions for a warm wash.

`stet prove` checks the proofs, `stet test` runs the tests, and `stet release` writes the site to site/dist.

## What you can rely on

### What is proved

These three rules hold for any spill, garment, answers and edits. They cover each step, each supply that you're told to fetch, and the wash, dryer and iron at the end.

- Nothing is advised that the page's table forbids for any fiber in the garment.
- A product is only advised once a rinse has followed every different product that you've reported.
- Heat waits until every part that it would set was last reported gone from dry cloth, with no spill of it added since.

Each rule that's marked **Proved** under [The rules](#the-rules) is proved too. Those cover labels, test patches, bleach, not giving up early and keeping your answers. The tables of what sets a part, and of which treatments are hot, wet or products, are each written twice and proved to agree.

### Where the proofs stop

- They show that the page obeys its tables, and not that the tables are right.
- They are about what has been recorded. The step on the screen isn't recorded until you finish or leave it, and a fix only counts once you send it.
- They treat the garment as one place. That a rinse reaches wherever the next product will go is only tested.
- Damaged saved text can make the steps end early, or differ with the hair dryer.
- The claims about wording go by [lists of words](site/src/words/mentions.stet), which let off a few phrases such as "don’t iron it". They miss a product under another name, and leave out the headlines and the lines that name what's to be rinsed or warned of.
- "The plan, if all goes well" supposes that each step works, so it can list a step before that's safe.

### What is only tested

Each rule that's marked **Tested** is only tested. So is everything that's drawn, saved or shared between tabs, that each button records what it should, and that the steps reach an end. The tests include [a plain model](site/src/rules/slow_model.tests) of the advice for white cotton, and [random walks](site/src/views/wanderer.tests) that hold each screen to the three rules.

Printing has only been checked by hand. Stet's pages are experimental, and this one has only been tried in Chromium.

## The rules

The rules that are marked **Proved** must always hold, like the three above. They use these words.

- A **remedy** is a treatment that lifts a part of the stain, and a **go** is one finished use of it.
- A **product** is any cleaning product, including a powder, a wash's detergent or a drop on the test patch. A finished rinse or cold water step takes it out.
- **Heat** is the iron, a warm wash, the tumble dryer or the hair dryer.
- A **dry check** is the step that has you dry the cloth and look again.
- A part **may remain** until you report it gone at a dry check, since wet cloth hides grease and sugar.

### Fibers and care labels

**Proved**

- There's no advice without a spill and a fiber.
- An unknown fiber is spared whatever would harm any fiber but leather.
- The care label and its warnings are obeyed. A "Dry clean only" garment is never wetted or heated, and a "Dry clean" one is never bleached or washed.
- With no label, there's no heat, bleach or machine, and a hand wash is only for fibers that could take a machine.
- Peroxide is only for whites.

**Tested**

- A garment that's marked "Dry clean", or has no label, is sponged during the steps and never soaked.

### Test patches

**Proved**

- Every step with a product or the iron has a patch test, and no dry check has one.
- Nothing is advised that has changed a patch, and nothing wet is advised if water has, until you untick that in the details or fix the answer.

**Tested**

- Water is tested until a rinse or a cold water step has been finished.
- Two changed patches end the remedies, and rule out a wash.

### Products and bleach

**Proved**

- A product that's ticked under "Tried" is taken to be unrinsed. While it's in the cloth and can be rinsed, the next step rinses it out, even after one of its own goes.
- No product counts as rinsed out until you say so.
- The steps don't end with a product in the cloth, unless it can't be rinsed. That's so for leather, for "Dry clean only", and once water has changed a patch.
- After chlorine bleach, there's no ammonia, vinegar, alcohol, acetone, peroxide or oxygen bleach, even after a rinse.
- Chlorine bleach has a warning exactly while it's unrinsed. If it can't be rinsed, the work ends at once for that reason, with no supply to fetch, even if the stain is out.

**Tested**

- Every step, fix and ending shows that warning. It names any unrinsed product that reacts with the bleach, and says that they can give off poisonous fumes.
- What a wash leaves is called "laundry detergent", and is rinsed only from the spot and the test seam. A soak begins by rinsing it out of the rest.

### Heat and unknown marks

**Proved**

- Any treatment that would set a part waits until that part was last reported gone, though only heat needs the cloth to have been dry.
- The iron and both dryers wait for a rinse after every product.
- Cornstarch and the iron wait for a dry check after every wet step, finished or not.
- A patch that the iron changed rules out both dryers too.
- Every dry check asks about any other mark. After "Yes" or "Can’t tell", or if you take a spill away once a step is recorded, an unknown mark may remain until a later dry check says "No". No heat is advised meanwhile.

**Tested**

- Cornstarch and the iron also wait until anything wet under "Tried" has dried.
- No remedy is chosen for an unknown mark. The picture shows it, and the note lists it and asks for no heat.

### The hair dryer

**Proved**

- If it's ticked, a dry check of damp cloth uses it, unless a safety rule forbids that. It's never advised for dry cloth, and is never a supply to fetch.
- It's never advised where a fiber or a label's warning rules out the iron or the tumble dryer, or after two changed patches.
- The same details and recorded answers give the same next step, ending and wash with it or without it, but for the way of drying.
- A finished check keeps the name that it had on the screen, whatever is ticked or fixed later.

**Tested**

- It's only for cotton, linen and polyester, on its lowest heat, with a 10-minute countdown. Its questions are those of any dry check.
- Where it's held back, the cloth dries in the air, and "What not to reach for" says why. If you choose the air yourself, press "Skip this one" first, so that the record is true.

### Answering

**Proved**

- A finished step's answers are recorded as you gave them. The answer for the whole spot stands for each part that wasn't asked about by name, and only the answers that are showing count.
- No part is gone unless you said "Gone" of it or of the spot. A part that you couldn't tell about stays so until you answer for it again, or add a spill of it.
- A dry check asks about every part that may remain.

**Tested**

- A step opens the way you last answered for this stain, and at first on the whole spot. "Answer part by part" swaps to a question for each part.
- A dry check compares the spot with the last dry check, or else with the original stain.
- After "Fainter" or "No change" for the spot, a dry check asks by name about each part that a remedy at hand would set, if that remedy could otherwise help, and says which remedy waits. That's judged as if the spot's answer stood for every part, and ignores dampness, rinsing and unknown marks.
- The note and the list of steps give the spot's answer once, and then any part that was asked about by name.

### Choosing a step

**Proved**

- A step uses only supplies that are at hand, and a remedy is only advised if it lifts a part that doesn't look gone.
- A part that you can't tell about only gets a gentle remedy that has had no go. Those are cold water, dish soap, enzyme detergent and glycerin.
- The steps don't give up early, unless you've stopped, two patches have changed or bleach can't be rinsed out. They go on while a safe remedy at hand has a go left and a part to work on, and until a dry check has followed the last wet step, removed spill or answer for the whole spot.
- A step's directions, and the washing directions, name no product, heat or water that the treatment doesn't have.

**Tested**

- A remedy has up to three goes, and a product that you had already tried goes last.
- A remedy stops working on a part after "No change" for it. That answer counts at the remedy's own step, or at the next dry check if the step was finished and asked about the part.
- "Can’t tell" at a dry check doesn't itself bring another check. Taking a spill away does, once no remedy is left, even after two changed patches, but not if you've stopped.
- The plan counts five minutes and the countdown for each step ahead, including the one that's showing, and counts each air drying of damp cloth as taking hours. It names any part or unknown mark that a step would set if it were done now.
- A new or changed line of directions fails a test until someone has read it and written it in [approved.tests](site/src/words/approved.tests).

### Endings

**Proved**

- The stain is called out exactly when no part and no unknown mark may remain, and there's no bleach that can't be rinsed.
- The ending is "It may be out. Wash it cold." exactly when the work has run out by itself, all that may remain is parts that you couldn't tell about at a dry check, and there's a wash to offer. It has no supply to fetch.
- Until the stain is out, any wash is cold, with no dryer or iron.
- A garment that's labeled for a machine or hand wash gets one, if it can be rinsed, has no product in it and has no changed patch.
- The wash begins with a patch test exactly when there's no label and water hasn't passed one.

**Tested**

- A garment with no label gets its hand wash, and a patch that only the iron changed doesn't alter the wash itself.
- A garment that can't be washed gets a note even when its stain is out. After "It may be out", the note follows the washing directions.

### Leaving a step

You leave a step by skipping it, stopping, pressing "Keep trying", editing the details, or opening or finishing a fix in any tab.

**Proved**

- The record of a step that's left keeps each product, changed patch, use of heat and other mark that you reported. If the step wasn't used, it keeps only the mark, under "Air drying".
- It changes no earlier step, rinses nothing, dries nothing and uses up no go.

**Tested**

- An answer about the patch shows that a product, water or heat was used, and without one the page asks. A fix asks again as it's finished, if another tab has gone on since it was opened.
- A step that was used reads "started but not finished", and a wet one leaves the cloth damp. Its other answers and its timer are dropped. Half a rinse of cloth that's already damp isn't asked about or recorded.
- "Skip this one" unticks the step's supply. If you stop, the last rinse still comes before the note, and you stay stopped until you press "Keep trying".

### Fixing answers

**Proved**

- A fix changes only that step's answers, and takes no product out of the cloth. So a rinse that stopped at its patch still has to be done if a product is left.

**Tested**

- "Fix last answers" asks the step's questions as they were first asked. It gives no directions, since the step may no longer be safe.
- A step that stopped at its patch by a slip can be left as "started but not finished", and costs no go.

### Editing the details

**Proved**

- An edit keeps every recorded step, with its answers about the patch and the stain, and one that changes nothing leaves the record as it was.
- It forgets no product unless you untick it under "Tried", which reopens with only your own ticks. What you newly tick there counts as just used.
- Each part of an added spill is "still there", even one that was gone before. No other part's state changes.

**Tested**

- An edit says that your steps are kept, and applies from the next step on. It gives a remedy no extra goes, even for a new spill.
- Taking a spill away drops the parts that no other spill has. If you untick a changed patch, its step still shows your answer.
- "Cancel" returns to the step as you left it, with its unsent answers and its timer. But if you said on the way that you had begun the step, that stays recorded.

### The form and saving

**Tested**

- The search matches from the start of a word. The color and the garment start unchosen. The note leaves out what's unchosen, and the picture shows plain cloth.
- Starting over keeps your supplies, and after an example it brings back your own.
- The work, an open edit, unsent answers and the timer outlast a reload, and are shared between tabs. Unsent answers and the timer are dropped when the steps or the details change.
- The form says so when a saved stain can't be read. One that lacks a spill or a fiber keeps its steps, and asks you to edit the details.
- Stains that earlier versions saved still open. There, "Still there" counts as "No change", a dry check with no answer about other marks counts as "No", and a "blue shirt" with no fiber counts as unchosen.

## Known limits

Two of these can lead to heat that you wouldn't want.

- If you answer "Gone" for each part that a dry check asks about by name, the page can call the stain out and allow heat, even though you said "No change" for the spot.
- If you leave a rinse halfway, and then untick whatever under "Tried" had made the cloth damp, the page takes the cloth to be dry. It can then advise the iron on wet cloth.

These are the others.

- The cleaner's note names unrinsed bleach and ammonia, but doesn't warn of their fumes.
- If you use a product again that's already ticked under "Tried", it gets no new rinse or warning. To report it, untick it in one edit and tick it in the next.
- A product that's ticked under "Tried" takes extra rinses, since one follows each of its goes. Cornstarch also takes an extra drying before each further go.
- A hair dryer that you used before you came to the page can't be ticked under "Tried", so the note leaves it out.
- The note lists all that's ticked under "Tried" as "Tried at first", even what you used later.
- A remedy or a spill that you add after the last dry check brings no new check, so a remedy that would set a part can wait until the work ends. If that part is gone, and its spill was listed at the check, press "Fix last answers" and "Answer part by part", and say so.
- If a dry check asked about a part by name, and you skip the remedy that waited for it, a fix of that check no longer asks about the part. Your answer is lost, so the part may remain again.
- Once you've begun a step, opening a fix or sending an edit ends it and drops its countdown, even if you change nothing.
- A skipped supply is ticked again for the next stain, unless you've edited the details since.
- The search takes your words as one phrase, so "candle wax" offers only "Something unknown", which has no wax. A search for "tea" lists "Milky coffee" first.
- If two tabs save within a few milliseconds, one change can be lost.
- The timer makes no sound.

## The code

Everything is in site/src. The rules are plain functions in rules/, the wording is in words/, and the screens are in views/. A file's own tests are beside it, and the last column here names the page tests in views/.

| Subject | Code | Page tests |
|-|-|-|
| The tables | rules/stains, garments, treatments, fiber_table | fiber_chart |
| The record of a stain | rules/history | unknown_marks |
| What's safe | rules/safety, which is proved against rules/promises and precautions | wanderer, rinsing, bleach_warning |
| Choosing a step | rules/planner, which only wishes for steps that rules/safety may refuse | advice, cant_tell |
| The hair dryer | rules/planner, safety, hair_dryer_proof | hair_dryer |
| A step's words and questions | rules/questions, words/steps, views/step_card | step_card, whole_spot, dry_check, timer |
| The plan | rules/plan, words/plan_time, held_back, views/route | route |
| Endings | rules/endings, words/washing, note, views/ending | ending |
| Leaving a step | rules/leaving, views/detour_buttons, begun_question | leaving |
| Fixing answers | rules/fixing, views/correction | correction |
| Editing the details | rules/editing | editing |
| The form and its examples | views/intake, examples | intake, examples |

app.stet lays out the page. desk.stet saves the work, shares it between tabs and starts over, and old_saves.stet repairs what earlier versions saved. The tests share the helpers in views/person.tests and rules/samples.tests.

The page uses Stet's look, tabs, MultiSelect, dialogs, toasts, icons and data table. It leaves two parts that might have fitted. extra/undo would forget a product that's really in the cloth, so only answers can be fixed. Tooltips need a pointer or a keyboard, so the fiber table gives its reasons at a press, which works on a phone.
