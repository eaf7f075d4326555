"""Makes up a whole archive's export, grouped by species: python3 export.py [SPECIES] > FILE

The default of 200,000 species gives 20 million records. Fewer species give a smaller archive of the
same shape, without its commonest species.
"""
import math
import multiprocessing
import random
import sys

KM_PER_DEGREE = 111.195
ALL_SPECIES, COLLECTIONS, CARELESS = 200_000, 500, 15
HEADER = (
    "occurrenceID,scientificName,institutionCode,basisOfRecord,eventDate,locality,"
    "decimalLatitude,decimalLongitude\n"
)
SYLLABLES = "ra na hy la bu fo li to ri an the mus cor ni fer pel os ti ca ur".split()
BASES = ["HUMAN_OBSERVATION", "PRESERVED_SPECIMEN", "MATERIAL_SAMPLE"]


def word(rng, least, most):
    return "".join(rng.choices(SYLLABLES, k=rng.randint(least, most)))


NAMING = random.Random(0)
CODES = [f"{word(NAMING, 1, 2).upper()}{number}" for number in range(COLLECTIONS)]
PLACES = [f"{word(NAMING, 2, 6).title()}, {word(NAMING, 2, 3).title()}" for _ in range(5000)]


def mistype(mistake, latitude, longitude):
    return [(abs(latitude), longitude), (latitude, abs(longitude)), (longitude, latitude)][mistake]


def species_lines(job):
    rank, count, first_id = job
    rng = random.Random(rank)
    name = f"{word(rng, 2, 4).title()} {word(rng, 1, 2)}{rank}"
    homes = [
        (rng.uniform(-55, 65), rng.uniform(-180, 180), 20 * 200 ** rng.random() / 4 / KM_PER_DEGREE)
        for _ in range(rng.randint(1, 3))
    ]
    weights = [rng.uniform(0.2, 1) for _ in homes]
    holders = rng.sample(range(COLLECTIONS), min(rng.randint(1, 2 * math.isqrt(count)), 300))
    lines = []
    for collection in sorted(rng.choices(holders, k=count)):
        [(north, east, spread)] = rng.choices(homes, weights)
        latitude = max(-89.9, min(89.9, rng.gauss(north, spread)))
        longitude = (rng.gauss(east, spread / math.cos(math.radians(north))) + 180) % 360 - 180
        is_careless = collection < CARELESS
        if rng.random() < (0.2 if is_careless else 0.003):
            mistake = collection % 3 if is_careless else rng.randrange(3)
            latitude, longitude = mistype(mistake, latitude, longitude)
        place = "," if rng.random() < 0.02 else f"{latitude:.5f},{longitude:.5f}"
        date = f"{rng.randint(1900, 2026)}-{rng.randint(1, 12):02}-{rng.randint(1, 28):02}"
        lines.append(
            f"{first_id + len(lines)},{name},{CODES[collection]},{rng.choice(BASES)},{date},"
            f'"{rng.choice(PLACES)}",{place}\n'
        )
    return "".join(lines)


def main():
    species = int(sys.argv[1]) if sys.argv[1:] else ALL_SPECIES
    step = ALL_SPECIES // species
    ranks = list(range(step, ALL_SPECIES + 1, step))
    random.Random(1).shuffle(ranks)
    jobs, first_id = [], 1_000_000_000
    for rank in ranks:
        count = int(990_000 / rank**0.92) - 5  # about Zipf's law
        jobs.append((rank, count, first_id))
        first_id += count
    sys.stdout.write(HEADER)
    with multiprocessing.Pool() as pool:
        sys.stdout.writelines(pool.imap(species_lines, jobs, 100))


if __name__ == "__main__":
    main()
