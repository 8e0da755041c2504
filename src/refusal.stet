// Why a player can't do what they asked, in a sentence that's meant for them.
pub data Refusal { reason: Text }

pub fn Refusal.new(take reason: Text) -> Refusal { Refusal { reason } }
