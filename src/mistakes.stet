// What's wrong with a file, and where.

pub type Sheet = terms | options | suite_list | first_offers
pub data Place { sheet: Sheet, line: Int }
pub data Mistake { place: Place, message: Text }

// Code that judges one row fails with this, and the loop over the rows says where that row is.
pub data Refusal { message: Text }

pub fn refusal(take message: Text) -> Refusal { Refusal { message } }

pub fn Refusal.at(self, place: Place) -> Mistake { Mistake { place, message: @message } }
