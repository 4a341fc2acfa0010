// The one document that the page edits and saves.
import json { Json }
import ./lab { Lab }
import ./settings { Settings }

// `currency` is only a label, such as EUR. Changing it converts nothing.
pub data Exam { title: Text, currency: Text, settings: Settings, lab: Lab }

pub Exam is Json
