// What one reader is owed, and how each event changes that. Nothing here knows about storage.

// The most issues that one entry may move. It's far above any real sale.
pub const max_issues = 10_000

pub type Quantity = Int where 1 <= it <= max_issues

pub data Account { bought: Size = 0 }

pub fn Account.balance(self) -> Int { @bought }

// What the staff record about a reader.
pub type Event = purchase(Quantity) | renewal(Quantity)

pub fn Event.bought(self) -> Int {
  match self {
    :purchase(issues) | :renewal(issues) => issues
  }
}

pub fn Account.apply(edit self, event: Event) {
  match event {
    :purchase(issues) | :renewal(issues) => @bought += issues
  }
}
