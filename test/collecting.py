#!/usr/bin/env python3
# Times `compare` on search pages that collect large replies.
import random
import resource

from program import serentak, write_source

DECLARATIONS = """
type Image = { url: text, alt: text, width: int, height: int }
type Variant = { sku: text, name: text, price: int, stock: int, images: [Image] }
type Review = { author: text, stars: int, title: text, body: text, images: [Image] }
type Product = { name: text, listed: bool, images: [Image], variants: [Variant], reviews: [Review] }
service search.find(query: text) -> [int] takes 80ms
service catalog.product(id: int) -> Product takes 40ms
"""
FULL_PAGE = ["--jitter=0", "--failures=0", "--set=catalog.product.listed=true", "--set=size(search.find)=100"]
LARGE_PRODUCTS = ["--set=size(catalog.product.reviews)=10", "--set=size(catalog.product.images)=5"]
REPORT = """search: both versions agreed in {0} runs, on {0} pages and 0 failures.

                 sequential  concurrent  speedup
median              4080 ms      120 ms    34.0x
95th percentile     4080 ms      120 ms    34.0x
slowest             4080 ms      120 ms    34.0x
calls per page        101.0       101.0
"""


def seconds_to_compare(statement, runs, options):
    """Returns the processor's time, which other tests that run meanwhile don't add to."""
    write_source(f"""{DECLARATIONS}
        handler search(query: text) {{
          found = []
          for id in first 100 of search.find(query) {{
            product = catalog.product(id)
            if product.listed {{ {statement} }}
          }}
          return found
        }}""")
    before = resource.getrusage(resource.RUSAGE_CHILDREN)
    assert serentak("compare", f"--runs={runs}", *FULL_PAGE, *options) == REPORT.format(runs)
    after = resource.getrusage(resource.RUSAGE_CHILDREN)
    return after.ru_utime + after.ru_stime - before.ru_utime - before.ru_stime


def check(statements, runs, options):
    """Collecting only names makes up the same replies, so it should take about as long."""
    names = seconds_to_compare("found = found + [product.name]", runs, options)
    for statement in statements:
        seconds = seconds_to_compare(statement, runs, options)
        assert seconds < 4 * names, f"{statement}: {seconds:.2f} s, against {names:.2f} s for names"


check(["found = found + [product]"], 300, [])
check(["found = found + [product]", "found = [{ id, product }] + found"], 100, LARGE_PRODUCTS)

# In these, X stands for a value, which is wrapped, or wrapped and taken out again.
PARTS = ["product", "product.reviews", "product.variants"]
WRAPPINGS = ["[X]", "{ id, part: X }", "{ part: X }.part", "([X] + [X])"]
COLLECTIONS = ["found = found + [X]", "found = [X] + found",
               "before = found found = before + [] + [X]",
               "kept = { all: found + [X] } found = kept.all",
               "if id > 5 { found = found + [X] } else { found = [X] + found }"]


def random_statement(rng):
    value = rng.choice(PARTS)
    for wrapping in rng.choices(WRAPPINGS, k=rng.randrange(3)):
        value = wrapping.replace("X", value)
    return rng.choice(COLLECTIONS).replace("X", value)


rng = random.Random(4)
check([random_statement(rng) for _ in range(20)], 100, LARGE_PRODUCTS)
