// Works out from a deli scale's readings and an assistant's keys what the counter should do next.

pub module

must only panic explicitly

import ./src/contents
import ./src/scale

pub type Settings = scale.Settings
pub type Product = contents.Product

// Returns settings that suit a 15 kg scale that's read ten times a second.
export fn default_settings() -> Settings { Settings {} }
