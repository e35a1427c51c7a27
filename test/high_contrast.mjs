#!/usr/bin/env node
// Compares pictures of the page in a high-contrast theme with its ordinary look, in light and dark.
// Nothing may be harder to make out, and just the same things are gold. The pictures are left in
// tmp/screenshots.
import { mkdirSync, writeFileSync } from "node:fs";
import { withTab } from "./support/chromium.mjs";

// Each screen is reached from the one before. A step presses a label, or types in a field.
const screens = {
  opening: [],
  verdict: ["Put a date on Math (Mon 1)", "Pass", "Skip to the verdict"],
  stars: ["Terms"],
  help: ["Close", "How to play"],
  play: ["Close", "Both", "Put a date on Math (Mon 1)"],
  rehearsal: ["Close Math to Zoo", "Rehearse", "Next", "Next", "Next"],
  question: ["Watch"],
  editor: ["Keep playing", "Terms", "Draw a term"],
  routes: ["Routes", "Save"],
  my_terms: [["Title", "Mine"], ["Steps", "10"], "Save"],
  ten_steps: ["Mine5 days, 2 rounds", "Start again"],
  my_current_term: ["Terms"],
};

// This is the contrast that WCAG asks of text. Anything that has more to begin with may fall to it.
const plenty = 4.5;

// The next three run in the page. This one waits for a control, and gives its middle.
async function findControl(label) {
  for (let tries = 0; tries < 200; tries++) {
    await new Promise(resolve => setTimeout(resolve, 100));
    const control = [...document.querySelectorAll("button:enabled, [role=button], input, select")].findLast(
      it => (it.ariaLabel ?? (it.labels?.[0]?.firstChild ?? it).textContent).trim() === label,
    );
    if (!control) continue;
    control.focus();
    const { x, y, width, height } = control.getBoundingClientRect();
    return { x: x + width / 2, y: y + height / 2 };
  }

  throw new Error(`There's no "${label}" on the page.`);
}

// Gives a patch of the window for every text, every shape, and every box that's nothing but a color.
// A shape's is a piece of its line, with what's beside it. A disabled control is meant to be faint.
async function findMarks() {
  do await new Promise(resolve => setTimeout(resolve, 100)); while (document.querySelector(".thinking"));
  const marks = [], top = [...document.querySelectorAll("dialog[open]")].at(-1) ?? document.body;
  const around = ({ x, y, width, height }) => [x - 1, y - 1, width + 2, height + 2];
  for (const element of top.querySelectorAll("*")) {
    if (!element.checkVisibility({ visibilityProperty: true }) || element.closest(":disabled")) continue;
    const name = [element.localName, ...element.classList].join(".");

    // A portrait's backdrop has no line to see, since the round frame cuts it off.
    if (element.matches(".portrait > rect") || element.localName === "i" && !element.textContent) {
      marks.push({ name, patch: around(element.getBoundingClientRect()) });
    } else if (element instanceof SVGGeometryElement) {
      const { x, y } =
        element.getPointAtLength(0.2 * element.getTotalLength()).matrixTransform(element.getScreenCTM());
      marks.push({ name: `${name} ${element.dataset.route ?? ""}`, patch: [x - 5, y - 5, 10, 10] });
    }

    for (const node of element.childNodes) {
      if (!(node instanceof Text) || !node.data.trim()) continue;
      const range = new Range();
      range.selectNode(node);
      marks.push({ name: `${name} ${node.data}`, patch: around(range.getBoundingClientRect()) });
    }
  }

  return marks;
}

// Gives each patch's contrast, from its lightest to its darkest, and whether it has any gold.
async function measure(picture, marks) {
  const bitmap = await createImageBitmap(new Blob([Uint8Array.from(atob(picture), c => c.charCodeAt(0))]));
  const canvas = new OffscreenCanvas(bitmap.width, bitmap.height).getContext("2d");
  canvas.drawImage(bitmap, 0, 0);
  const linear = level => level <= 10 ? level / 3294.6 : ((level / 255 + 0.055) / 1.055) ** 2.4;
  return marks.map(({ name, patch }) => {
    const { data } = canvas.getImageData(...patch.map(Math.round));
    let darkest = 1, lightest = 0, hasGold = false;
    for (let at = 0; at < data.length; at += 4) {
      const [red, green, blue] = data.subarray(at, at + 3);
      const luminance = 0.2126 * linear(red) + 0.7152 * linear(green) + 0.0722 * linear(blue);
      darkest = Math.min(darkest, luminance);
      lightest = Math.max(lightest, luminance);
      hasGold ||= red === 0xff && green === 0xcf && blue === 0x4d;
    }

    return { name, contrast: (lightest + 0.05) / (darkest + 0.05), hasGold };
  });
}

async function take(tab, step) {
  const [label, typed] = [step].flat(), middle = await tab.run(findControl, label);
  if (typed) {
    for (const text of typed) await tab.send("Input.dispatchKeyEvent", { type: "char", text });
    return;
  }

  for (const type of ["mousePressed", "mouseReleased"]) {
    await tab.send("Input.dispatchMouseEvent", { type, ...middle, button: "left", clickCount: 1 });
  }

  // A resting pointer would preview a move, or bring up a tip.
  await tab.send("Input.dispatchMouseEvent", { type: "mouseMoved", x: 0, y: 0 });
}

async function look(tab, screen, scheme, forced) {
  const features = { "prefers-color-scheme": scheme, "forced-colors": forced, "prefers-reduced-motion": "reduce" };
  await tab.send("Emulation.setEmulatedMedia", {
    features: Object.entries(features).map(([name, value]) => ({ name, value })),
  });
  const marks = await tab.run(findMarks);
  const { data } = await tab.send("Page.captureScreenshot");
  writeFileSync(`tmp/screenshots/${screen}-${scheme}-${forced}.png`, data, "base64");
  return tab.run(measure, data, marks);
}

function complain(problem) {
  console.error(problem);
  process.exitCode = 1;
}

mkdirSync("tmp/screenshots", { recursive: true });
await withTab(async tab => {
  await tab.send("Emulation.setDeviceMetricsOverride", { width: 1280, height: 1200, deviceScaleFactor: 1, mobile: false });
  for (const [screen, steps] of Object.entries(screens)) {
    for (const step of steps) await take(tab, step);
    for (const scheme of ["light", "dark"]) {
      const usual = await look(tab, screen, scheme, "none");
      const forced = await look(tab, screen, scheme, "active");
      if (usual.length === 0 || usual.length !== forced.length) throw new Error(`${screen}: marks are missing`);
      for (const [index, was] of usual.entries()) {
        const now = forced[index], place = `${screen}, ${scheme}: ${was.name}`;
        if (now.contrast < 0.95 * Math.min(was.contrast, plenty)) {
          complain(`${place}: its contrast falls from ${was.contrast.toFixed(1)} to ${now.contrast.toFixed(1)}`);
        }

        if (now.hasGold !== was.hasGold) complain(`${place}: it ${was.hasGold ? "loses its" : "turns"} gold`);
      }
    }
  }
});
