// What the scripts do and measure inside the page.

const all = selector => [...document.querySelectorAll(selector)];

const count = selector => all(selector).length;

const settle = () => new Promise(done => requestAnimationFrame(() => setTimeout(done)));

const nameOf = element => element.ariaLabel ?? (element.textContent || element.tagName);

async function press(selector) {
  for (let tries = 0; count(selector) == 0 && tries < 600; tries++) await settle();
  all(selector)[0].click();
  await settle();
}

async function writeLine(sentence, words) {
  await press(`#offer-${sentence}`);
  const buttons = all(`#line-${sentence} .word`);
  const bare = button => button.textContent.toLowerCase().replace(/[.,?]/, "");
  const find = word => buttons.find(button => bare(button) == word);
  for (const button of words == "*" ? buttons : words.split(" ").filter(Boolean).map(find)) {
    button.click();
  }
  await settle();
}

// Whether the element is in the window from top to bottom, with nothing over it.
function isInSight(element) {
  const box = element.getBoundingClientRect();
  if (box.top < 0 || box.left < 0 || box.bottom > innerHeight || box.right > innerWidth) return false;
  const isOnTop = y => element.contains(document.elementFromPoint(box.x + box.width / 2, y));
  return isOnTop(box.top + 4) && isOnTop(box.bottom - 4);
}

// Scrolls down the page in steps, as a wheel would.
function* scrollThrough() {
  for (let y = 0; y < document.documentElement.scrollHeight - innerHeight + 20; y += 20) {
    scrollTo({ top: y, behavior: "instant" });
    yield;
  }
}

// Scrolls until that match is in sight, and gives its middle. This is null if it never is.
function scrollToReach(selector, index) {
  const element = all(selector)[index];
  const middle = ({ x, y, width, height }) => [x + width / 2, y + height / 2];
  if (isInSight(element)) return middle(element.getBoundingClientRect());
  for (const _ of scrollThrough()) {
    if (isInSight(element)) return middle(element.getBoundingClientRect());
  }
  return null;
}

const areInSight = selector => all(selector).every(isInSight);

const sidewaysScroll = () => document.documentElement.scrollWidth - document.documentElement.clientWidth;

// What is wrong with the layout, as the page is scrolled from top to bottom.
function layoutFaults() {
  const faults = new Set();
  if (sidewaysScroll() > 0) faults.add("the page scrolls sideways");
  const [dialog] = all("dialog[open]");
  const within = dialog ?? document.body;
  for (const box of within.querySelectorAll("button, li, p, dt, dd, article, .gist")) {
    const isShown = box.checkVisibility() && !box.closest(".sr-only") && !box.matches("header li");
    if (isShown && box.scrollWidth > box.clientWidth + 1) faults.add(`“${nameOf(box)}” is too wide`);
  }

  const controls = [...within.querySelectorAll("button, summary, header li")];
  const unreached = new Set(controls.filter(control => control.checkVisibility()));
  if (dialog) {
    if (dialog.scrollWidth > dialog.clientWidth) faults.add("the dialog scrolls sideways");
    for (const control of unreached) {
      control.scrollIntoView({ block: "center", behavior: "instant" });
      if (isInSight(control)) unreached.delete(control);
    }
  } else {
    const words = all(".word");
    for (const _ of scrollThrough()) {
      for (const control of unreached) if (canBePressed(control)) unreached.delete(control);
      if (words.some(isInSight) && !areInSight(".verdict")) faults.add("her verdict is out of sight");
    }
  }
  for (const control of unreached) faults.add(`“${nameOf(control)}” is out of reach`);

  for (const message of dialog ? [] : all(".message")) {
    const style = getComputedStyle(message);
    const scrolls = style.overflowY == "auto" && message.clientHeight + 1 >= parseFloat(style.lineHeight);
    const isWhole = message.scrollHeight <= message.clientHeight;
    if (!(isWhole || scrolls) || !scrollToReach(".message", 0)) faults.add("the message can't be read");
    document.activeElement.blur();
    const stops = all(".writing button:enabled");
    for (const control of [...stops, ...stops.toReversed()]) {
      control.focus();
      if (!isInSight(control)) faults.add("the keyboard's focus is out of sight");
    }
  }
  return [...faults];
}

// A sentence in the tray may be taller than the window, so its middle will do.
function canBePressed(control) {
  if (!control.matches(".slip")) return isInSight(control);
  const { x, y, width, height } = control.getBoundingClientRect();
  return control.contains(document.elementFromPoint(x + width / 2, y + height / 2));
}

// The luminance of each pixel of a PNG, as WCAG defines it.
async function readPicture(base64) {
  const bytes = Uint8Array.from(atob(base64), letter => letter.charCodeAt(0));
  const image = await createImageBitmap(new Blob([bytes]));
  const canvas = new OffscreenCanvas(image.width, image.height).getContext("2d", { willReadFrequently: true });
  canvas.drawImage(image, 0, 0);
  const linear = byte => (byte <= 10 ? byte / 3294.6 : ((byte / 255 + 0.055) / 1.055) ** 2.4);
  return ({ x, y, width, height } = { x: 0, y: 0, width: image.width, height: image.height }) => {
    const { data } = canvas.getImageData(x, y, Math.max(width, 1), Math.max(height, 1));
    return Array.from({ length: data.length / 4 }, (_, at) =>
      0.2126 * linear(data[4 * at]) + 0.7152 * linear(data[4 * at + 1]) + 0.0722 * linear(data[4 * at + 2]));
  };
}

const contrast = (a, b) => (Math.max(a, b) + 0.05) / (Math.min(a, b) + 0.05);

const contrastWithin = pixels =>
  contrast(pixels.reduce((a, b) => Math.max(a, b)), pixels.reduce((a, b) => Math.min(a, b)));

// How well each match stands out from its own background.
async function legibilities(picture, selector) {
  const pixelsIn = await readPicture(picture);
  return all(selector).map(element => contrastWithin(pixelsIn(element.getBoundingClientRect())));
}

// How well each match's fill stands out from the page's, `across` of the way along its middle.
async function fills(picture, selector, across) {
  const pixelsIn = await readPicture(picture);
  const at = (x, y) => pixelsIn({ x, y, width: 1, height: 1 })[0];
  return all(selector).map(element => {
    const { x, y, width, height } = element.getBoundingClientRect();
    return contrast(at(x + width * across, y + height / 2), at(0, 0));
  });
}

const shown = selector =>
  [...(all("dialog[open]")[0] ?? document).querySelectorAll(selector)].filter(it => it.checkVisibility());

// How well each piece of text, icon and handle stands out, by its name.
async function everyLegibility(picture) {
  const pixelsIn = await readPicture(picture);
  const found = [];
  const measure = (name, { x, y, width, height }) =>
    found.push([name, contrastWithin(pixelsIn({ x: x + 1, y: y + 1, width: width - 2, height: height - 2 }))]);
  for (const element of shown("body *:not(.sr-only)")) {
    if (element.matches("svg, .sortable-handle")) {
      measure(`the picture in “${nameOf(element.parentElement)}”`, element.getBoundingClientRect());
    }
    for (const node of element.childNodes) {
      if (node.nodeType != Node.TEXT_NODE || !/\w\w/.test(node.data)) continue;
      const range = new Range();
      range.selectNode(node);
      measure(`“${node.data}”`, [...range.getClientRects()].find(box => box.width > 2));
    }
  }
  return found;
}

// One element of each kind that has a class, a state or a mark, with a way to take that away.
let signs = new Map();

function findSigns(decorations) {
  signs = new Map();
  for (const element of shown("#room *:not(svg *)")) {
    const kind = `${element.parentElement.className} > ${element.localName}.${element.classList}`;
    const add = (sign, attribute, without) => signs.set(`${sign} of ${kind}`, { element, attribute, without });
    for (const name of element.classList) {
      if (decorations[name] && element.matches(decorations[name])) continue;
      add(`.${name}`, "class", [...element.classList].filter(other => other != name).join(" "));
    }
    for (const state of ["aria-pressed", "aria-current"]) {
      if ((element.getAttribute(state) ?? "false") != "false") add(state, state, "false");
    }
    if (element.disabled) add("disabled", "disabled", null);
    if (element.matches("mark")) add("the mark", "style", "all: unset");
  }
  return [...signs]
    .map(([name, { element }]) => [name, element.getBoundingClientRect().toJSON()])
    .filter(([name, box]) => box.height >= 1 && isOnlyPaint(name));
}

// A sign that moves something shows in any colors.
function isOnlyPaint(name) {
  const { element } = signs.get(name);
  const layout = () => JSON.stringify([element, ...element.children].map(it => it.getBoundingClientRect()));
  const before = layout();
  swapSign(name);
  const after = layout();
  swapSign(name);
  return before == after;
}

// Takes a sign away, or puts it back.
function swapSign(name) {
  const sign = signs.get(name);
  const { element, attribute, without } = sign;
  sign.without = element.getAttribute(attribute);
  if (without == null) element.removeAttribute(attribute);
  else element.setAttribute(attribute, without);
}

// The most that any pixel differs between two pictures.
async function difference(first, second) {
  const [before, after] = [(await readPicture(first))(), (await readPicture(second))()];
  return before.reduce((most, pixel, at) => Math.max(most, contrast(pixel, after[at])), 1);
}
