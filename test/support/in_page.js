// What the scripts do and measure inside the page.

const all = selector => [...document.querySelectorAll(selector)];

const count = selector => all(selector).length;

const settle = () => new Promise(done => requestAnimationFrame(() => setTimeout(done)));

const nameOf = element => element.ariaLabel ?? (element.textContent || element.tagName);

async function press(selector) {
  for (let tries = 0; count(selector) == 0 && tries < 600; tries++) await settle();
  all(selector)[0].click();
  await settle();
}

async function writeLine(sentence, words) {
  await press(`#offer-${sentence}`);
  const buttons = all(`#line-${sentence} .word`);
  const bare = button => button.textContent.toLowerCase().replace(/[.,?]/, "");
  const find = word => buttons.find(button => bare(button) == word);
  for (const button of words == "*" ? buttons : words.split(" ").filter(Boolean).map(find)) {
    button.click();
  }
  await settle();
}

// Whether the element is in the window from top to bottom, with nothing over it.
function isInSight(element) {
  const box = element.getBoundingClientRect();
  if (box.top < 0 || box.left < 0 || box.bottom > innerHeight || box.right > innerWidth) return false;
  const isOnTop = y => element.contains(document.elementFromPoint(box.x + box.width / 2, y));
  return isOnTop(box.top + 4) && isOnTop(box.bottom - 4);
}

// Scrolls down the page in steps, as a wheel would.
function* scrollThrough() {
  for (let y = 0; y < document.documentElement.scrollHeight - innerHeight + 20; y += 20) {
    scrollTo({ top: y, behavior: "instant" });
    yield;
  }
}

// Scrolls until that match is in sight, and gives its middle. This is null if it never is.
function scrollToReach(selector, index) {
  const element = all(selector)[index];
  const middle = ({ x, y, width, height }) => [x + width / 2, y + height / 2];
  if (isInSight(element)) return middle(element.getBoundingClientRect());
  for (const _ of scrollThrough()) {
    if (isInSight(element)) return middle(element.getBoundingClientRect());
  }
  return null;
}

const areInSight = selector => all(selector).every(isInSight);

const sidewaysScroll = () => document.documentElement.scrollWidth - document.documentElement.clientWidth;
