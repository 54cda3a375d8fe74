// The page's state. It's saved in the browser, since a stain can take hours to soak and dry.
import json { Json }
import storage
import ./rules/history { Intake }

data Saved is Json { draft: Intake = Intake {} }

live store = storage.slot("stain", Saved {})

pub live draft = @store.value.draft

pub fn set_draft(intake: Intake) { @store.change(saved => saved.draft = copy intake) }
