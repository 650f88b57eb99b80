// The pretend payment processor. No money moves, and it never sees a real card.
import json { Json }

// Each test card always gets the answer in its name.
pub type Card = test_approved | test_declined
pub Card is Json
