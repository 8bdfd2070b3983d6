// What one reader is owed, and how each event changes that. Nothing here knows about storage.
import ./refusals { Refusal }

// The most issues that one entry may move. It's far above any real sale.
pub const max_issues = 10_000

pub type Quantity = Int where 1 <= it <= max_issues

pub type Adjustment = Int
  where -max_issues <= it <= max_issues and it != 0, "must be from -10,000 to 10,000, and not 0"

pub table IssueKind | cost: Charge {
  regular           | 1
  double            | 2
}

// How many issues one copy takes from a balance. Only a replacement takes none.
pub type Charge = Int where 0 <= it <= 2

pub type OrderKind = late | replacement

pub data Account {
  bought: Size = 0,
  dispatched: Size = 0,
  corrected: Int = 0,
  is_suspended: Bool = false,
} where corrected >= dispatched - bought

pub fn Account.balance(self) -> Int {
  claim result == @bought - @dispatched + @corrected
  claim result >= 0

  @bought - @dispatched + @corrected
}

// Charges for one copy, or returns none if the reader doesn't get this issue. A reader with one
// issue left gets a double for that one.
pub fn Account.dispatch(edit self, kind: IssueKind) -> Charge? {
  claim (result is not none) == (old @balance() > 0 and not old @is_suspended)
  claim if result is some(charged) {
    charged == if kind is :double and old @balance() >= 2 { 2 } else { 1 }
  }

  claim self == Account { ..old self, dispatched: @dispatched }
  claim @balance() == old @balance() - (result else 0)

  // Nobody ends up in debt, and a suspended reader keeps all that they had.
  claim @balance() >= 0
  claim if old @is_suspended { @balance() == old @balance() }

  if @is_suspended or @balance() == 0 { return none }
  charge = min(kind.cost, @balance())
  @dispatched += charge
  charge
}

// Charges for a copy that was ordered, or returns none if it can't go yet.
pub fn Account.dispatch_order(edit self, order: OrderKind, issue: IssueKind) -> Charge? {
  claim (result is not none)
    == (not old @is_suspended and (order is :replacement or old @balance() > 0))
  claim if result is some(charged) {
    charged
      == if order is :replacement {
        0
      } else if issue is :double and old @balance() >= 2 {
        2
      } else {
        1
      }
  }

  claim self == Account { ..old self, dispatched: old @dispatched + (result else 0) }

  match order {
    :late => try @dispatch(issue)
    :replacement => if @is_suspended { none } else { 0 }
  }
}

// What the staff record about a reader.
pub type Event =
  | purchase(Quantity)
  | renewal(Quantity)
  | suspension
  | resumption
  | correction(Adjustment)

pub fn Event.bought(self) -> Int {
  match self {
    :purchase(issues) | :renewal(issues) => issues
    :suspension | :resumption | :correction(_) => 0
  }
}

pub fn Event.corrected(self) -> Int {
  match self {
    :correction(issues) => issues
    :purchase(_) | :renewal(_) | :suspension | :resumption => 0
  }
}

// How the event changes the number of suspensions that are running.
pub fn Event.suspensions(self) -> Int {
  match self {
    :suspension => 1
    :resumption => -1
    :purchase(_) | :renewal(_) | :correction(_) => 0
  }
}

pub fn Account.apply(edit self, event: Event) {
  claim fails == match event {
    :purchase(_) | :renewal(_) => false
    :suspension => old @is_suspended
    :resumption => not old @is_suspended
    :correction(issues) => old @balance() + issues < 0
  }

  claim if fails { self == old self }
  claim if succeeds {
    match event {
      :purchase(issues) | :renewal(issues) => self
        == Account { ..old self, bought: old @bought + issues }
      :correction(issues) => self == Account { ..old self, corrected: old @corrected + issues }
      :suspension => self == Account { ..old self, is_suspended: true }
      :resumption => self == Account { ..old self, is_suspended: false }
    }
  }

  match event {
    :purchase(issues) | :renewal(issues) => @bought += issues
    :suspension => {
      if @is_suspended { fail Refusal.already_suspended }
      @is_suspended = true
    }
    :resumption => {
      if not @is_suspended { fail Refusal.not_suspended }
      @is_suspended = false
    }
    :correction(issues) => {
      if @balance() + issues < 0 { fail Refusal.negative_balance }
      @corrected += issues
    }
  }
}

// The claims above say nothing of a call that panics, as one would if it overdrew an Account and
// broke its `where`. These three are never called. They prove that it doesn't come to that.
pub fn dispatch_never_overdraws(edit account: Account, kind: IssueKind) {
  require account.is_far_from_overflow()
  claim never panics

  _ = account.dispatch(kind)
}

pub fn order_never_overdraws(edit account: Account, order: OrderKind, issue: IssueKind) {
  require account.is_far_from_overflow()
  claim never panics

  _ = account.dispatch_order(order, issue)
}

pub fn apply_never_overdraws(edit account: Account, event: Event) {
  require account.is_far_from_overflow()
  claim never panics

  account.apply(event)
}

// It would take a hundred billion of the largest entries to leave this range.
fn Account.is_far_from_overflow(self) -> Bool {
  @bought <= 1 << 50 and -(1 << 50) <= @corrected <= 1 << 50
}
