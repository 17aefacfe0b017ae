// Why a change to a population wasn't made, in words for whoever asked for it.
pub data Refusal { reason: Text }
