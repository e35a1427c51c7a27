#!/usr/bin/env node
// Compares pictures of the page in a high-contrast theme with its ordinary look, in light and dark.
// The pictures are left in tmp/screenshots.
import { mkdirSync, writeFileSync } from "node:fs";
import { withTab } from "./support/chromium.mjs";

// Each screen is reached from the one before, by these presses.
const screens = [
  ["play", ["Both", "Put a date on Math (Mon 1)"], ".day, .lane text, .route, .swatch, .pips .date"],
  ["terms", ["Terms"], ".term[aria-current=true] :is(small, .stars svg)"],
  ["editor", ["Draw a term"], ".day, .route"],
];

// This is the contrast that WCAG asks of text. Anything that has more to begin with may fall to it.
const plenty = 4.5;

// The next three run in the page.
async function press(label) {
  for (let tries = 0; tries < 200; tries++) {
    const control = [...document.querySelectorAll("button:enabled, [role=button]")]
      .findLast(control => (control.ariaLabel ?? control.textContent).trim() === label);
    if (control) return void control.dispatchEvent(new MouseEvent("click", { bubbles: true }));
    await new Promise(resolve => setTimeout(resolve, 100));
  }

  throw new Error(`There's no "${label}" to press.`);
}

// Gives a small patch of the window for each mark: a piece of a line with what's beside it, or else
// the whole of it.
async function findMarks(selector) {
  await new Promise(resolve => requestAnimationFrame(() => requestAnimationFrame(resolve)));
  return [...document.querySelectorAll(selector)].map(mark => {
    const name = `${mark.localName}.${mark.classList} ${mark.dataset.route ?? mark.textContent}`;
    if (mark instanceof SVGGeometryElement) {
      const { x, y } = mark.getPointAtLength(0.2 * mark.getTotalLength()).matrixTransform(mark.getScreenCTM());
      return { name, patch: [x - 5, y - 5, 10, 10] };
    }

    const { x, y, width, height } = mark.getBoundingClientRect();
    return { name, patch: [x - 1, y - 1, width + 2, height + 2] };
  });
}

// Gives each patch's contrast, from its lightest to its darkest, and whether it has any gold.
async function measure(picture, marks) {
  const bitmap = await createImageBitmap(new Blob([Uint8Array.from(atob(picture), c => c.charCodeAt(0))]));
  const canvas = new OffscreenCanvas(bitmap.width, bitmap.height).getContext("2d");
  canvas.drawImage(bitmap, 0, 0);
  const linear = level => level <= 10 ? level / 3294.6 : ((level / 255 + 0.055) / 1.055) ** 2.4;
  return marks.map(({ name, patch }) => {
    const { data } = canvas.getImageData(...patch.map(Math.round));
    let darkest = 1, lightest = 0, hasGold = false;
    for (let at = 0; at < data.length; at += 4) {
      const [red, green, blue] = data.subarray(at, at + 3);
      const luminance = 0.2126 * linear(red) + 0.7152 * linear(green) + 0.0722 * linear(blue);
      darkest = Math.min(darkest, luminance);
      lightest = Math.max(lightest, luminance);
      hasGold ||= red === 0xff && green === 0xcf && blue === 0x4d;
    }

    return { name, contrast: (lightest + 0.05) / (darkest + 0.05), hasGold };
  });
}

async function look(tab, screen, selector, scheme, forced) {
  const features = { "prefers-color-scheme": scheme, "forced-colors": forced, "prefers-reduced-motion": "reduce" };
  await tab.send("Emulation.setEmulatedMedia", {
    features: Object.entries(features).map(([name, value]) => ({ name, value })),
  });
  const marks = await tab.run(findMarks, selector);
  const { data } = await tab.send("Page.captureScreenshot");
  writeFileSync(`tmp/screenshots/${screen}-${scheme}-${forced}.png`, data, "base64");
  return tab.run(measure, data, marks);
}

function complain(problem) {
  console.error(problem);
  process.exitCode = 1;
}

mkdirSync("tmp/screenshots", { recursive: true });
await withTab(async tab => {
  await tab.send("Emulation.setDeviceMetricsOverride", { width: 1280, height: 900, deviceScaleFactor: 1, mobile: false });
  for (const [screen, presses, selector] of screens) {
    for (const label of presses) await tab.run(press, label);
    for (const scheme of ["light", "dark"]) {
      const usual = await look(tab, screen, selector, scheme, "none");
      const forced = await look(tab, screen, selector, scheme, "active");
      if (usual.length === 0 || usual.length !== forced.length) throw new Error(`${screen}: marks are missing`);
      for (const [index, was] of usual.entries()) {
        const now = forced[index], place = `${screen}, ${scheme}: ${was.name}`;
        if (now.contrast < 0.95 * Math.min(was.contrast, plenty)) {
          complain(`${place}: its contrast falls from ${was.contrast.toFixed(1)} to ${now.contrast.toFixed(1)}`);
        }

        if (now.hasGold !== was.hasGold) complain(`${place}: it ${was.hasGold ? "loses its" : "turns"} gold`);
      }
    }
  }
});
