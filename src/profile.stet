// Where a group of records is, and who vouches for it. Every trimmed group has a profile, whether
// it turns out to be a population, a copy or too small to be either.
import ./circle { Circle }
import ./evidence { Evidence }

pub data Profile { circle: Circle, evidence: Evidence }
