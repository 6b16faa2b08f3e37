"""Names and recipes for the scripts that read posters back."""

ODD_NAMES = ["</text>", "m&m's", '"jam"', "豆腐", "crème", "🌶", "]]>", "w" * 300]


def made_up_recipes(rng, count, cuisines):
    """Each mostly keeps to one cuisine's eight ingredients, and often repeats some."""
    recipes = []
    for _ in range(count):
        first = 8 * rng.randrange(cuisines)
        own = [f"item {first + rng.randrange(8)}" for _ in range(rng.randint(1, 7))]
        borrowed = (first + rng.choice([9, 20, 43])) % (8 * cuisines)
        recipes.append(own + [f"Item {borrowed}", f"ITEM {rng.randrange(8 * cuisines)}"])
    return recipes
