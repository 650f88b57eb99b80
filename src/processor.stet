// The pretend payment processor. No money moves, and it never sees a real card.
import json { Json }
import ./money { Cents }

// Each test card always gets the answer in its name.
pub type Card = test_approved | test_declined
pub Card is Json

pub data Charge is Json { card: Card, cents: Cents }

pub fn approves(card: Card) -> Bool { card is :test_approved }
