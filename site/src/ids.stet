// Ids for new entries. They're random, so that two tabs never make the same one.
import uuid
import ./rules/tasks { ChemicalId, ItemId, TaskId }

pub fn new_task() -> TaskId { TaskId(random_id()) }

pub fn new_chemical() -> ChemicalId { ChemicalId(random_id()) }

pub fn new_item() -> ItemId { ItemId(random_id()) }

fn random_id() -> Text { "{uuid.v4(Random.bytes(16))}" }
