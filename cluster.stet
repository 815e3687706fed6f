// The pieces that a sequence is made of.

import ./coverage { Symbol }

// Symbols that have to go to one provider together, such as a letter and its accents. The class
// picks the preference list.
pub data Cluster<Class> { symbols: [Symbol], class: Class }
