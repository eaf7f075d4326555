"""Makes up an archive with planted mistakes: python3 synthetic.py RECORDS SPECIES > FILE

Each record's id ends in the mistake that was made in it, or in "good".
"""
import math
import random
import sys

KM_PER_DEGREE = 111.195
COLLECTIONS = 40

# These collections make their mistake in a fifth of their records. The others rarely slip.
HABITS = {0: "latitude_minus", 1: "longitude_minus", 2: "swapped"}
SLIPS = list(HABITS.values())


def mistype(mistake, latitude, longitude):
    if mistake == "latitude_minus":
        return abs(latitude), longitude
    if mistake == "longitude_minus":
        return latitude, abs(longitude)
    return longitude, latitude


def species_lines(rng, number, count):
    # Every tenth species straddles the date line, and every fifth has a second population.
    homes = [(rng.uniform(-60, 60), 180 if number % 10 == 0 else rng.uniform(-180, 180))]
    if number % 5 == 1:
        homes.append((rng.uniform(-60, 60), rng.uniform(-180, 180)))
    spread = rng.uniform(20, 200) / KM_PER_DEGREE
    holders = rng.sample(range(COLLECTIONS), 6)
    for i in range(count):
        collection = holders[i * len(holders) // count]
        north, east = homes[i % len(homes)]
        latitude = rng.gauss(north, spread)
        longitude = (rng.gauss(east, spread / math.cos(math.radians(north))) + 180) % 360 - 180
        typed, label = (latitude, longitude), "good"
        if rng.random() < (0.2 if collection in HABITS else 0.002):
            mistake = HABITS.get(collection) or rng.choice(SLIPS)
            if mistype(mistake, *typed) != typed:
                typed, label = mistype(mistake, *typed), mistake
        names = f"{number}-{i}-{label},Species {number},Museum {collection}"
        yield f"{names},{typed[0]:.5f},{typed[1]:.5f}\n"


def main():
    records, species = map(int, sys.argv[1:])
    rng = random.Random(1)
    sys.stdout.write("id,species,collection,latitude,longitude\n")
    for number in range(species):
        sys.stdout.writelines(species_lines(rng, number, records // species))


main()
