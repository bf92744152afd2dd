// Random numbers that `Rng` doesn't give by itself.
import random { Rng }

pub fn between(edit rng: Rng, low: F64, high: F64) -> F64 { low + (high - low) * rng.float() }
