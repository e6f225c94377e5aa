// The deal that's being worked on.
import ./change { Change, changed }
import ./deal { opening_deal }
import ./proposal { Proposal }

pub var deal = opening_deal
pub live proposal = Proposal(@deal)

pub fn apply(change: Change) { @deal = changed(@deal, change) }
