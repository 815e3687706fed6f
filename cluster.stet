// The pieces that a sequence is made of.

import ./coverage { Symbol }

// A strong cluster, such as a letter, gets its provider from its class alone. A neutral one, such
// as a space, stays with its neighbors if they cover it.
//
// Brackets are neutral too. Both brackets of a kind hold the same symbol, such as the opening one.
//
// A cluster's role doesn't count if it has symbols and all of them are ignorable.
pub type Role = strong | neutral | open(Symbol) | close(Symbol)

// Symbols that have to go to one provider together, such as a letter and its accents. The class
// picks the preference list, which a neutral cluster only uses if its neighbors don't cover it.
pub data Cluster<Class> { symbols: [Symbol], class: Class, role: Role = :strong }
