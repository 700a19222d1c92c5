"""Compares pictures of a control, for the scripts here to share."""
import json

# WCAG asks this of a focus indicator.
LEAST_CONTRAST = 3

# Runs in the page, since the browser can decode its own pictures.
COUNT_CHANGES = """async (pictures, least) => {
  const linear = c => c <= 10 ? c / 3294.6 : ((c / 255 + 0.055) / 1.055) ** 2.4;
  const [a, b] = await Promise.all(pictures.map(async text => {
    const bytes = Uint8Array.from(atob(text), c => c.charCodeAt(0));
    const image = await createImageBitmap(new Blob([bytes]));
    const canvas = new OffscreenCanvas(image.width, image.height).getContext("2d");
    canvas.drawImage(image, 0, 0);
    return canvas.getImageData(0, 0, image.width, image.height).data;
  }));
  const light = (p, i) =>
    0.2126 * linear(p[i]) + 0.7152 * linear(p[i + 1]) + 0.0722 * linear(p[i + 2]) + 0.05;
  let count = 0;
  for (let i = 0; i < a.length; i += 4) {
    const ratio = light(a, i) / light(b, i);
    if (ratio >= least || 1 / ratio >= least) count++;
  }
  return count;
}"""


def focused_name(browser):
    return browser.run("document.activeElement.ariaLabel ?? document.activeElement.innerText")


def shows_focus(browser):
    """Whether the focus changes as many pixels as lie along its control's two shorter sides.

    The longer sides don't count, since a slider's ring goes round just its thumb.
    """
    box = browser.run("""{
      window.control = document.activeElement;
      control.scrollIntoView({ block: "center", behavior: "instant" });
      const { x, y, width, height } = control.getBoundingClientRect();
      ({ x: x + scrollX - 5, y: y + scrollY - 5, width: width + 10, height: height + 10 })
    }""")
    focused = browser.picture(box)
    browser.run("control.blur()")
    blurred = browser.picture(box)
    browser.run("control.focus()")
    changes = browser.run(f"({COUNT_CHANGES})({json.dumps([focused, blurred])}, {LEAST_CONTRAST})")
    return changes >= 2 * min(box["width"], box["height"])
