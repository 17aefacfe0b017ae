// Why an entry or a change wasn't accepted, in words for whoever asked for it.
pub data Refusal { reason: Text }
