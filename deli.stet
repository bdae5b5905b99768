// Works out from a deli scale's readings and an assistant's keys what the counter should do next.

must only panic explicitly

import ./src/scale { Settings }

// Returns settings that suit a 15 kg scale that's read ten times a second.
export fn default_settings() -> Settings { Settings {} }
