# Runs a page of our own in Chromium, for the tests of what the owner would see.
import json, os, re, shutil, subprocess, sys


def find_or_skip():
    found = next(filter(None, map(shutil.which, ["chromium", "chromium-browser", "google-chrome"])), None)
    if not found:
        with open(os.environ["SKIP_FILE"], "w") as file:
            file.write("it needs Chromium")
        sys.exit()
    return found


# Returns the list that the page's script puts in place of its body, as JSON.
def measure(page):
    with open("page.html", "w", encoding="utf-8") as file:
        file.write(page)

    # Chromium's sandbox can't start in most CI containers, and this page is all our own.
    options = ["--headless", "--no-sandbox", "--disable-gpu", "--disable-background-networking", "--user-data-dir=profile"]
    ran = subprocess.run([find_or_skip(), *options, "--dump-dom", "page.html"], capture_output=True, text=True, timeout=120)
    measured = re.search(r"<body>(\[.*\])</body>", ran.stdout)
    assert measured, ran.stderr
    return json.loads(measured[1])
