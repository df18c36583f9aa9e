// An original decision's amount. It can be stored and copied, but not printed or sent.
import server/store
import ./plan { Cents }

pub type Sealed { cents: Cents }
pub Sealed is store.Row

pub fn Sealed.new(cents: Cents) -> Sealed { Sealed { cents } }

// A claim in main.stet says who may call this.
pub fn Sealed.open(self) -> Cents { @cents }

// This is only for claims. It's never compiled, so it can't give an amount away.
pub spec fn Sealed.amount(self) -> Int { @cents }
