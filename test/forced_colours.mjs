#!/usr/bin/env node
// Looks at the built site with forced colours, which a page test can't turn on.
import assert from "node:assert/strict";
import { spawn } from "node:child_process";
import { once } from "node:events";
import fs from "node:fs";
import http from "node:http";
import os from "node:os";
import path from "node:path";

const server = http.createServer((request, response) => {
  const file = path.join(process.env.SITE, request.url === "/" ? "index.html" : request.url);
  const type = file.endsWith(".html") ? "text/html" : "text/javascript";
  fs.readFile(file, (error, bytes) => {
    response.writeHead(error ? 404 : 200, { "content-type": type }).end(bytes);
  });
});
await once(server.listen(0, "127.0.0.1").unref(), "listening");

// Chromium's sandbox can't start as root, and it only opens this site.
const profile = fs.mkdtempSync(path.join(os.tmpdir(), "forced-colours-"));
const chromium = spawn(
  process.env.CHROME_PATH || process.env.CHROME || "chromium",
  ["--headless", "--no-sandbox", "--remote-debugging-pipe", `--user-data-dir=${profile}`],
  { stdio: ["ignore", "ignore", "ignore", "pipe", "pipe"], timeout: 300_000 },
);

// The DevTools protocol, whose messages each end with a zero byte.
const waiting = [];
let unread = "", sessionId;
chromium.stdio[4].setEncoding("utf8").on("data", (text) => {
  const messages = (unread + text).split("\0");
  unread = messages.pop();
  for (const message of messages.map((it) => JSON.parse(it))) waiting[message.id]?.(message);
});

async function send(method, params = {}) {
  const { result, error } = await new Promise((resolve) => {
    const id = waiting.push(resolve) - 1;
    chromium.stdio[3].write(`${JSON.stringify({ id, method, params, sessionId })}\0`);
  });
  assert.ifError(error ?? result.exceptionDetails);
  return result;
}

async function inPage(code, ...values) {
  const expression = `(${code})(...${JSON.stringify(values)})`;
  const { result } = await send("Runtime.evaluate", {
    expression, awaitPromise: true, returnByValue: true,
  });
  return result.value;
}

// Waits until there's a match, and the page has been drawn.
const shows = (selector) => inPage(async (selector) => {
  do await new Promise(requestAnimationFrame); while (!document.querySelector(selector));
  await new Promise(requestAnimationFrame);
}, selector);

async function open(scheme, isForced) {
  const features = [
    { name: "prefers-color-scheme", value: scheme },
    { name: "forced-colors", value: isForced ? "active" : "none" },
    { name: "prefers-reduced-motion", value: "reduce" },
  ];
  await send("Emulation.setEmulatedMedia", { features });
  await send("Page.navigate", { url: `http://127.0.0.1:${server.address().port}/` });
  await shows(".people .day-strip");
}

// For each match, its text and the colours on the screen across its middle, as "r,g,b".
async function look(selector) {
  const { data } = await send("Page.captureScreenshot");
  return inPage(async (data, selector) => {
    const bytes = Uint8Array.from(atob(data), (it) => it.charCodeAt(0));
    const picture = await createImageBitmap(new Blob([bytes]));
    const pen = new OffscreenCanvas(picture.width, picture.height).getContext("2d");
    pen.drawImage(picture, 0, 0);
    return [...document.querySelectorAll(selector)].map((element) => {
      const { x, y, width, height } = element.getBoundingClientRect();
      const inner = Math.max(width - 4, 1);
      const row = pen.getImageData(x + (width - inner) / 2, y + height / 2, inner, 1).data;
      const colours = Array.from({ length: row.length / 4 }, (_, i) => row.slice(4 * i, 4 * i + 3));
      return { text: element.textContent, colours: colours.map(String) };
    });
  }, data, selector);
}

// WCAG's ratio, between the lightest and the darkest.
function contrast(colours) {
  const linear = (it) => (it <= 10 ? it / 3294.6 : ((it / 255 + 0.055) / 1.055) ** 2.4);
  const lights = colours.map((colour) => {
    const [red, green, blue] = colour.split(",").map(linear);
    return 0.2126 * red + 0.7152 * green + 0.0722 * blue + 0.05;
  });
  return Math.max(...lights) / Math.min(...lights);
}

const shades = async (selector) => new Set((await look(selector)).map((it) => it.colours[0]));

async function brushWednesdayAfternoon() {
  const box = await inPage(() => {
    return document.querySelector(".heat-map").getBoundingClientRect().toJSON();
  });
  const drag = { mousePressed: 0.51, mouseMoved: 0.99, mouseReleased: 0.99 };
  for (const [type, part] of Object.entries(drag)) {
    const [x, y] = [box.x + box.width / 2, box.y + box.height * part];
    await send("Input.dispatchMouseEvent", { type, x, y, button: "left", clickCount: 1 });
  }
  await shows(".brush");
}

async function checkSample(scheme) {
  await open(scheme, true);
  assert.ok((await shades(".cell")).size > 10, "the map has its shades");
  const letters = await look(".marker.use-focus");
  assert.equal([...new Set(letters.map((it) => it.text))].join(""), "ABCDE");
  assert.ok(letters.every((it) => contrast(it.colours) > 2), "the letters show");

  const [name] = await look(".name[aria-current=true]");
  assert.equal(name.text, "Grants stand-up");
  assert.ok(contrast(name.colours) >= 7, "the selected name is easy to read");

  // Each count includes the time when she isn't working.
  const amara = (column) => `.people tbody tr:first-child > :nth-child(${column})`;
  assert.equal((await shades(`${amara(2)} .piece`)).size, 3, "her Monday");
  assert.equal((await shades(`${amara(4)} .piece`)).size, 4, "her Wednesday");
  const [band] = await look(`${amara(4)} .protected-time`);
  assert.ok(contrast(band.colours) >= 7, "her protected time is hatched");

  // No marker covers Wednesday at 13:45.
  const monday = ".column:nth-child(1) .cell";
  const wednesday = ".column:nth-child(3) .cell:nth-child(24)";
  const before = { outside: await shades(monday), inside: await shades(wednesday) };
  await brushWednesdayAfternoon();
  assert.notDeepEqual(await shades(monday), before.outside, "the brush veils what's outside it");
  assert.deepEqual(await shades(wednesday), before.inside, "the brush leaves what's inside it");
}

// The background of everything that has no words to speak for it. These are found on the page, so
// that a picture that's added later is tried too. A field's or a table's is just its ground.
const pictures = () => inPage(() => [...document.querySelectorAll("main *:not(input, td)")]
  .flatMap((element) => [null, "::before", "::after"].map((part) => {
    const style = getComputedStyle(element, part);
    const isWordless = part ? style.content === '""' : element.textContent === "";
    const paint = `${style.backgroundColor} ${style.backgroundImage}`;
    const name = `${element.localName}.${element.className}${part ?? ""}`;
    return isWordless && !/^rgba\(.*, 0\) none$/.test(paint) && { name, paint };
  })));

// The colour of each piece of text that isn't disabled, and that of what it's written on.
const writing = () => inPage(() => {
  const pen = new OffscreenCanvas(1, 1).getContext("2d");
  function paint(colour) {
    pen.fillStyle = colour;
    pen.fillRect(0, 0, 1, 1);
    return String(pen.getImageData(0, 0, 1, 1).data.slice(0, 3));
  }

  function ground(element) {
    if (element.parentElement) ground(element.parentElement);
    return paint(getComputedStyle(element).backgroundColor);
  }

  return [...document.querySelectorAll("main *:not(:disabled)")]
    .filter((element) => [...element.childNodes].some((node) => node.data?.trim()))
    .map((element) => ({
      text: element.textContent,
      colours: [ground(element), paint(getComputedStyle(element).color)],
    }));
});

async function checkEverything(scheme) {
  await open(scheme, false);
  await brushWednesdayAfternoon();
  const usual = await pictures();
  await open(scheme, true);
  await brushWednesdayAfternoon();
  const forced = await pictures();
  assert.ok(usual.filter(Boolean).length > 500 && forced.length === usual.length);

  const lost = usual.filter((it, i) => it && it.paint !== forced[i].paint).map((it) => it.name);
  const faint = (await writing()).filter((it) => contrast(it.colours) < 4.5).map((it) => it.text);
  assert.deepEqual({ lost: [...new Set(lost)], faint }, { lost: [], faint: [] });
}

try {
  const { targetId } = await send("Target.createTarget", { url: "about:blank" });
  ({ sessionId } = await send("Target.attachToTarget", { targetId, flatten: true }));
  const size = { width: 1440, height: 1600, deviceScaleFactor: 1, mobile: false };
  await send("Emulation.setDeviceMetricsOverride", size);
  for (const scheme of ["light", "dark"]) {
    console.log(`Forced colours, ${scheme}`);
    await checkEverything(scheme);
    await checkSample(scheme);
  }
} finally {
  // Chromium shuts down in good order when its pipe ends.
  chromium.stdio[3].end();
  await once(chromium, "close");
  await fs.promises.rm(profile, { recursive: true, maxRetries: 10 });
}
