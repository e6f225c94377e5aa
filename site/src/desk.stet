// The deal that's being worked on.
import ./deal { opening_deal }
import ./proposal { Proposal }

pub var deal = opening_deal
pub live proposal = Proposal(@deal)
