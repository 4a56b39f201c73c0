// An index of tree patterns over symbols of your own.

pub module

import ./terms

pub type Term<S: Key + Copy + Owned> = terms.Term<S>
pub type Bindings<S: Key + Copy + Owned> = terms.Bindings<S>
