#!/usr/bin/env python3
"""Reads the standings back from the pixels that are drawn with forced colours, light and dark."""
import json
import sys

sys.dont_write_bytecode = True
from support.chromium import open_site

# Compares two pictures. A pixel is inked if it's clearly lighter or darker in one of them.
COMPARE = """async pictures => {
  const [one, other] = await Promise.all(pictures.map(async png => {
    const picture = await createImageBitmap(new Blob([Uint8Array.from(atob(png), c => c.charCodeAt())]));
    const pen = new OffscreenCanvas(picture.width, picture.height).getContext("2d");
    pen.drawImage(picture, 0, 0);
    return pen.getImageData(0, 0, picture.width, picture.height);
  }));
  const lightness = ({data}, at) => 0.3 * data[4 * at] + 0.6 * data[4 * at + 1] + 0.1 * data[4 * at + 2];
  const inked = Array.from({length: one.width * one.height},
    (_, at) => Math.abs(lightness(one, at) - lightness(other, at)) > 100);
  const middle = (one.height >> 1) * one.width + (one.width >> 1);
  return inked[middle] ? "full" : inked.includes(true) ? "empty" : "unseen";
}"""


def look_of(tab, element, toggle="shape.style.opacity = shape.style.opacity ? '' : '0'"):
    """Whether what `toggle` takes away, the whole element by default, is "full", "empty" or "unseen"."""
    box = tab.run(f"""window.shape = {element};
        shape.scrollIntoView({{block: "center", behavior: "instant"}});
        (({{x, y, width, height}}) => ({{x: x + scrollX, y: y + scrollY, width, height}}))
          (shape.getBoundingClientRect())""")
    pictures = []
    for _ in range(2):
        tab.run(toggle)
        pictures.append(tab.call("Page.captureScreenshot", clip={**box, "scale": 1})["data"])
    return tab.run(f"({COMPARE})({json.dumps(pictures)})")


def first(selector):
    return f"document.querySelector({json.dumps(selector)})"


def pips_of(tab, meter):
    return [look_of(tab, f"{meter}.children[{at}]") for at in range(4)]


def expect_standing(tab, meter, level):
    pips = pips_of(tab, meter)
    assert pips == ["full"] * level + ["empty"] * (4 - level), f"{meter} stands at {level}: {pips}"


# Names one element of each kind that has no text, and so says what it does by its shape alone.
SHAPES = """(() => {
  const kinds = new Map();
  for (const element of (document.querySelector("dialog[open]") ?? document.body).querySelectorAll("*")) {
    const {width, height} = element.getBoundingClientRect();
    const is_shape = element instanceof HTMLElement && !element.textContent && width > 2 && height > 2;
    if (is_shape) kinds.set(`${element.localName}.${element.className} in ${element.parentElement.className}`, element);
  }
  window.shapes = [...kinds.values()];
  return [...kinds.keys()];
})()"""


def expect_all_shown(tab):
    """Every shape on the screen shows, and every row of pips shows the standing that it's labelled with."""
    kinds = tab.run(SHAPES)
    unseen = [kind for at, kind in enumerate(kinds) if look_of(tab, f"shapes[{at}]") == "unseen"]
    assert kinds and not unseen, f"these can't be seen: {unseen}"

    labels = tab.run("""window.meters = [...new Map(
        [...(document.querySelector("dialog[open]") ?? document).querySelectorAll(".meter")]
          .map(meter => [meter.parentElement.className + meter.ariaLabel, meter])).values()];
        meters.map(meter => meter.ariaLabel)""")
    assert labels
    for at, label in enumerate(labels):
        expect_standing(tab, f"meters[{at}]", int(label.split()[1]))


def use_high_contrast(tab, scheme):
    media = {"forced-colors": "active", "prefers-color-scheme": scheme, "prefers-reduced-motion": "reduce"}
    tab.call("Emulation.setEmulatedMedia", features=[{"name": k, "value": v} for k, v in media.items()])
    tab.call("Emulation.setDeviceMetricsOverride", width=1280, height=800, deviceScaleFactor=2, mobile=False)


def misread_naakalaal(tab):
    # The drill's names are random here, so this one is pasted, by a new reader who has just met क.
    progress = json.dumps({"standings": {"met": [[{"letter": "k"}, {"level": 0}]]}})
    tab.run(f"localStorage.progress = {json.dumps(progress)}; document.body.replaceChildren()")
    tab.call("Page.reload")
    tab.wait_for("#answer")
    tab.click("Your names")
    tab.type("#pasted", "नाकलाल")
    tab.click("Read these names")
    tab.type("#answer", "naavalil")
    tab.click("Check")
    tab.wait_for(".breakdown")


for scheme in ["light", "dark"]:
    with open_site() as tab:
        use_high_contrast(tab, scheme)
        misread_naakalaal(tab)
        expect_all_shown(tab)
        tab.run(f"{first('.form-card [role=switch]')}.click()")
        tab.wait_for(".printed")
        assert look_of(tab, first(".printed .lit"), "shape.classList.toggle('lit')") != "unseen"

        tab.click("Progress")
        tab.wait_for("tbody .meter")
        expect_standing(tab, first("tr:has([aria-label='About the consonant k']) .meter"), 0)
        expect_standing(tab, first("tr:has([aria-label='About the vowel sign aa']) .meter"), 1)
        assert look_of(tab, first(".slips li:first-child .bar")) == "full"
        expect_all_shown(tab)

        tab.click("Spelling key")
        tab.wait_for(".key-screen")
        expect_standing(tab, first("[aria-label='About the consonant n'] .meter"), 4)
        expect_all_shown(tab)

        tab.click("About the vowel sign aa")
        tab.wait_for("dialog[open]")
        expect_all_shown(tab)
