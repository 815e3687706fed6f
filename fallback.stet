// Splits a sequence into runs, and gives each run to a preferred provider that covers it. A
// provider is whatever handles only some symbols, such as a font, a speech voice or an encoding.

pub module
