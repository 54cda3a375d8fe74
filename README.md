# Get This Stain Out

A stain adviser that runs in the browser, with no server. Tell it what was spilled, what the care label says, what has been tried and which supplies you have. It proposes one treatment, asks whether a hidden test patch changed and what remains, and chooses the next step from your answers. It ends with washing directions, or with a note for a cleaner that you can copy or print. Finished steps are saved in the browser, so you can close the page while the cloth dries.

It's written in Stet, whose pages are experimental, and has only been tried in Chromium. Its tables are common household advice. No textile expert has reviewed them, and the proofs show that the page obeys them, not that they're right.

    stet run --watch    # serves it at http://127.0.0.1:8080, and needs Node 22.15 or later
    stet prove          # proves the claims
    stet test           # runs the tests
    stet release        # writes the site to site/dist

## How the brief was read

- **A part "may remain"** until you report it gone from dry cloth, since wet cloth hides grease and sugar. "Can’t tell" never counts as gone.
- **A cleaning product** includes powders, the last wash's detergent and a drop on the test patch. Whatever was tried beforehand is taken to be unrinsed. A cold water treatment counts as a rinse. What a wash leaves is called "laundry detergent", and is rinsed only from the spot and the seam that's used for test patches.
- **"Dry clean"** and a missing label allow sponging, but no soak or bleach. **"Dry clean only"** allows nothing wet. A garment that can't be washed gets a note even when its stain is out.

## Editing the details

"Edit details" keeps every step and its answers, even over a reload. Changes to the supplies, the fibers, the label and the color apply from the next step on. There are two things that the page can't know.

- **When an added spill landed.** So each of its parts is "still there" until you report it gone again, even one that was gone before. Taking a spill away drops the parts that no other spill has, and leaves the rest as they are.
- **When something newly ticked under "Tried" was used.** So it counts as just used. A product needs a rinse, whatever rinses came before it, and anything wet leaves the cloth damp.

A remedy gets no extra goes from an edit, even for a new spill. A changed patch rules its treatment out until you untick it, and its step still shows your answer. If you had stopped, you stay stopped until you press "Keep trying".

## What's proved

These hold for any spill, garment, answers and edits, for each step that's chosen and for the wash, dryer and iron at the end. They're stated in [promises.stet](site/src/rules/promises.stet).

1. No step uses a treatment that the page's table forbids for any fiber in the garment.
2. A product is only advised once a rinse has followed every different product that you've reported using.
3. Heat is only advised once every part that heat would set was last reported gone at a dry check, with no spill of it added since.

So are these.

- No step uses a treatment that has changed a test patch, unless you've unticked that, or one that's listed as setting a part that's still showing.
- After chlorine bleach, no step uses ammonia, vinegar, alcohol, acetone, peroxide or oxygen bleach, even after a rinse.
- No step wets or heats a "dry clean only" garment.
- The steps don't end with a product in the cloth, unless the safety check refuses a rinse. When it refuses one is only tested.
- The stain is called out exactly when every part of it was last reported gone at a dry check, with no spill of it added since.
- The table forbids for an unknown fiber whatever it forbids for any cloth. That leaves out leather.
- Fixing an answer or editing the details forgets no product that was used, unless you untick it under "Tried".
- An edit keeps every step and answer, and one that changes nothing leaves all that the advice and the note are made from as it was. The details reopen with only your own ticks under "Tried".
- An edit follows the two rules for what the page can't know, and changes no other part's status.

## What's only tested

- That the steps come in a useful order, use only what's at hand, and reach an end. A remedy is repeated while it helps, up to three times. A product that was already tried goes last. Two changed patches end the work, and one that water changed rules out every liquid.
- The rest of the care label, and that peroxide is only for whites.
- All that's worded or drawn: the directions, the note, the plan, the picture, the timer and the fiber table.
- Recording your answers, skipping and stopping, saving, and sharing a stain between tabs.
- Holding on to the work while the details are open, asking a fixed step's questions as they were first asked, and opening a stain that an earlier version saved.

Printing isn't tested. A step's unsent answers and its timer don't outlast a reload, and the timer makes no sound.

## The code

| In site/src | What it has |
|-|-|
| rules/ | The tables, the history and the planner. The planner wishes for steps, and safety.stet decides |
| words/ | The directions, the reasons and the cleaner's note |
| views/ | The screens, with their styles and page tests |
| desk.stet | The saved state |

The page uses Stet's look, tabs, MultiSelect, dialogs, toasts, icons and data table. It leaves two parts that might have fitted. extra/undo would forget a product that's really in the cloth, so only answers can be corrected. Tooltips need a pointer or a keyboard, so the table gives its reasons at a press, which works on a phone.
