#!/usr/bin/env python3
"""Reads the standings back from the pixels that are drawn with forced colours, light and dark."""
import json
import sys

sys.dont_write_bytecode = True
from support.chromium import open_site

# Compares two pictures. A pixel is inked if it's clearly lighter or darker in one of them.
COMPARE = """async pictures => {
  const [one, other] = await Promise.all(pictures.map(async png => {
    const picture = await createImageBitmap(new Blob([Uint8Array.from(atob(png), c => c.charCodeAt())]));
    const pen = new OffscreenCanvas(picture.width, picture.height).getContext("2d");
    pen.drawImage(picture, 0, 0);
    return pen.getImageData(0, 0, picture.width, picture.height);
  }));
  const lightness = ({data}, at) => 0.3 * data[4 * at] + 0.6 * data[4 * at + 1] + 0.1 * data[4 * at + 2];
  const inked = Array.from({length: one.width * one.height},
    (_, at) => Math.abs(lightness(one, at) - lightness(other, at)) > 100);
  const middle = (one.height >> 1) * one.width + (one.width >> 1);
  return inked[middle] ? "full" : inked.includes(true) ? "empty" : "unseen";
}"""


def look_of(tab, element):
    """Whether an element is drawn as "full", as an "empty" outline, or is "unseen"."""
    box = tab.run(f"""window.shape = {element};
        shape.scrollIntoView({{block: "center", behavior: "instant"}});
        (({{x, y, width, height}}) => ({{x: x + scrollX, y: y + scrollY, width, height}}))
          (shape.getBoundingClientRect())""")
    pictures = []
    for opacity in ["0", ""]:
        tab.run(f"shape.style.opacity = '{opacity}'")
        pictures.append(tab.call("Page.captureScreenshot", clip={**box, "scale": 1})["data"])
    return tab.run(f"({COMPARE})({json.dumps(pictures)})")


def first(selector):
    return f"document.querySelector({json.dumps(selector)})"


def pips_of(tab, meter):
    return [look_of(tab, f"{meter}.children[{at}]") for at in range(4)]


def expect_standing(tab, meter, level):
    pips = pips_of(tab, meter)
    assert pips == ["full"] * level + ["empty"] * (4 - level), f"{meter} stands at {level}: {pips}"


def use_high_contrast(tab, scheme):
    media = {"forced-colors": "active", "prefers-color-scheme": scheme, "prefers-reduced-motion": "reduce"}
    tab.call("Emulation.setEmulatedMedia", features=[{"name": k, "value": v} for k, v in media.items()])
    tab.call("Emulation.setDeviceMetricsOverride", width=1280, height=800, deviceScaleFactor=2, mobile=False)


def misread_naakalaal(tab):
    # The drill's names are random here, so this one is pasted, by a new reader who has just met क.
    progress = json.dumps({"standings": {"met": [[{"letter": "k"}, {"level": 0}]]}})
    tab.run(f"localStorage.progress = {json.dumps(progress)}; document.body.replaceChildren()")
    tab.call("Page.reload")
    tab.wait_for("#answer")
    tab.click("Your names")
    tab.type("#pasted", "नाकलाल")
    tab.click("Read these names")
    tab.type("#answer", "naavalil")
    tab.click("Check")
    tab.wait_for(".breakdown")


for scheme in ["light", "dark"]:
    with open_site() as tab:
        use_high_contrast(tab, scheme)
        misread_naakalaal(tab)

        tab.click("Progress")
        tab.wait_for("tbody .meter")
        expect_standing(tab, first("tr:has([aria-label='About the consonant k']) .meter"), 0)
        expect_standing(tab, first("tr:has([aria-label='About the vowel sign aa']) .meter"), 1)
        assert look_of(tab, first(".slips li:first-child .bar")) == "full"

        tab.click("Spelling key")
        tab.wait_for(".key-screen")
        expect_standing(tab, first("[aria-label='About the consonant n'] .meter"), 4)
