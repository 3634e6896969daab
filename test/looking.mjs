// Measures what's on the screen. Contrasts are WCAG's, from 1 to 21.

// Takes a picture of the page, and gives `look` the means to measure it. That runs in the page.
async function lookAt(tab, look, ...args) {
  return tab.run(`async (...args) => (${look})(await (${eyeFor})(args.shift()), ...args)`, await tab.screenshot(), ...args);
}

async function eyeFor(png) {
  const bitmap = await createImageBitmap(new Blob([Uint8Array.from(atob(png), char => char.charCodeAt(0))]));
  const pen = new OffscreenCanvas(bitmap.width, bitmap.height).getContext("2d", { willReadFrequently: true });
  const swatch = new OffscreenCanvas(1, 1).getContext("2d", { willReadFrequently: true });
  pen.drawImage(bitmap, 0, 0);

  const linear = byte => byte <= 10 ? byte / 3294.6 : ((byte / 255 + 0.055) / 1.055) ** 2.4;
  const luminance = ([r, g, b]) => 0.2126 * linear(r) + 0.7152 * linear(g) + 0.0722 * linear(b);
  const contrast = (a, b) => (Math.max(luminance(a), luminance(b)) + 0.05) / (Math.min(luminance(a), luminance(b)) + 0.05);

  // The median pixel of a box, which is its background if it holds text.
  function ground({ x, y, width, height }) {
    const { data } = pen.getImageData(x, y, Math.max(width, 1), Math.max(height, 1));
    const pixels = Array.from({ length: data.length / 4 }, (_, at) => data.subarray(4 * at, 4 * at + 3));
    return pixels.map(pixel => [luminance(pixel), pixel]).sort((a, b) => a[0] - b[0])[pixels.length >> 1][1];
  }

  // How well a CSS color shows on what's in a box.
  function showing(color, opacity, box) {
    const behind = ground(box);
    for (const [style, alpha] of [[`rgb(${behind})`, 1], [color, opacity]]) {
      Object.assign(swatch, { fillStyle: style, globalAlpha: alpha }).fillRect(0, 0, 1, 1);
    }

    return contrast(swatch.getImageData(0, 0, 1, 1).data, behind);
  }

  return { contrast, ground, showing };
}

// Each piece of text in what matches, with its contrast. Disabled buttons are meant to be faint.
export function words(tab, selector) {
  return lookAt(tab, (eye, selector) => {
    const found = [];
    for (const root of document.querySelectorAll(selector)) {
      const walker = document.createTreeWalker(root, NodeFilter.SHOW_TEXT);
      while (walker.nextNode()) {
        const text = walker.currentNode, parent = text.parentElement, range = new Range();
        range.selectNode(text);
        const box = range.getClientRects()[0];
        if (!box || !text.data.trim() || parent.closest(":disabled, .sr-only")) continue;
        const { color, fill } = getComputedStyle(parent);
        found.push([text.data, eye.showing(parent instanceof SVGElement ? fill : color, 1, box)]);
      }
    }

    return found;
  }, selector);
}

// Each line or mark that matches, with the contrast between its best color and the empty board.
export async function marks(tab, selector) {
  const setDrawing = visibility => tab.run(visibility => {
    for (const part of document.querySelectorAll(".board > svg > *, .peg")) part.style.visibility = visibility;
  }, visibility);

  await setDrawing("hidden");
  const found = await lookAt(tab, (eye, selector) => [...document.querySelectorAll(selector)].map(mark => {
    const { x, y, width, height } = mark.getBoundingClientRect();
    const middle = { x: x + width / 2, y: y + height / 2, width: 3, height: 3 };
    const contrasts = [mark, ...mark.querySelectorAll("*")].filter(part => part instanceof SVGGeometryElement).flatMap(shape => {
      const { fill, stroke, opacity } = getComputedStyle(shape);
      return [fill, stroke].filter(color => color !== "none").map(color => eye.showing(color, Number(opacity), middle));
    });

    return [mark.closest("[class]").getAttribute("class"), Math.max(...contrasts)];
  }), selector);

  await setDrawing("");
  return found;
}

// Each element that matches `chosen`, with its least contrast with any that matches `others`.
export function standingOut(tab, chosen, others) {
  return lookAt(tab, (eye, chosen, others) => {
    const groundOf = element => eye.ground(element.getBoundingClientRect());
    const rest = [...document.querySelectorAll(others)].map(groundOf);
    return [...document.querySelectorAll(chosen)].map(one => {
      const own = groundOf(one);
      return [one.textContent, Math.min(21, ...rest.map(other => eye.contrast(own, other)))];
    });
  }, chosen, others);
}
