#!/usr/bin/env node
// A high-contrast theme takes away backgrounds, shadows and colors. All that they said still shows.
import assert from "node:assert/strict";
import { test } from "node:test";
import { holding, withTab } from "./chromium.mjs";

// What the screen shows of each match: the contrast between its lightest and darkest pixels, and
// that between its middle and the page, as WCAG counts them.
async function looks(tab, selector) {
  return tab.run(async (png, wanted) => {
    const pen = await decoded(png);
    const linear = (byte) => (byte < 11 ? byte / 3294.6 : ((byte / 255 + 0.055) / 1.055) ** 2.4);
    const lightsIn = (x, y, width, height) => {
      const { data } = pen.getImageData(x, y, width, height);
      return Array.from({ length: data.length / 4 }, (_, i) =>
        [0.2126, 0.7152, 0.0722].reduce((sum, part, j) => sum + part * linear(data[4 * i + j]), 0.05),
      );
    };
    const contrast = (lights) => Math.max(...lights) / Math.min(...lights);
    const page = lightsIn(pen.canvas.width - 1, 0, 1, 1);
    const isOnScreen = (element) => {
      const { top, bottom, width } = element.getBoundingClientRect();
      const frame = element.closest("dialog")?.getBoundingClientRect();
      return element.checkVisibility() && width > 1 && top >= 0 && bottom <= (frame?.bottom ?? innerHeight);
    };
    return [...document.querySelectorAll(wanted)].filter(isOnScreen).map((element) => {
      const { x, y, width, height } = element.getBoundingClientRect();
      return {
        name: element.outerHTML.slice(0, 100),
        contrast: contrast(lightsIn(x, y, width, height)),
        fill: contrast([...page, ...lightsIn(x + width / 2, y + height / 2, 1, 1)]),
      };
    });
  }, await tab.picture("main"), selector);
}

async function rack(tab, side) {
  const balls = await looks(tab, `.${side} .rack .ball`);
  return balls.map((ball) => (ball.fill > 4.5 ? "●" : ball.contrast > 3 ? "○" : " ")).join("");
}

// The words that each match shows, with those that the styles add.
function words(tab, selector) {
  return tab.run((wanted) => {
    const added = (element) => getComputedStyle(element, "::before").content.match(/"(.*)"/)?.[1];
    return [...document.querySelectorAll(wanted)].map((element) =>
      [element, ...element.children].map(added).join("").trim() + " " + element.innerText.trim(),
    );
  }, selector);
}

// Each piece of text, icon and ball in `part` stands out from what's behind it, unless it's dimmed
// for being disabled.
async function expectAllToShow(tab, part) {
  const kinds = "h1, h2, p:not(:empty), li, q, span, strong, small, svg, button";
  const disabled = ":disabled, [aria-disabled=true], [aria-disabled=true] *";
  const pieces = await looks(tab, `${part} :is(${kinds}):not(${disabled})`);
  assert.ok(pieces.length >= 4);
  assert.deepEqual(pieces.filter((piece) => piece.contrast < 4.5), []);
}

for (const theme of ["light", "dark"]) {
  const inTheme = (steps) => () =>
    withTab([], async (tab) => {
      await tab.setMedia({ "forced-colors": "active", "prefers-color-scheme": theme });
      await steps(tab);
    });

  test(`a ${theme} theme shows the racks, the sound, and whose each length and round is`, inTheme(async (tab) => {
    await tab.open(holding(5));
    assert.deepEqual([await rack(tab, "player"), await rack(tab, "neighbor")], ["●●●○", "○○○○"]);

    const sound = "[aria-label=Sound]", on = await tab.picture(sound);
    assert.ok((await looks(tab, `${sound} svg`))[0].contrast > 4.5);
    await tab.fakeClick("Sound");
    assert.ok((await looks(tab, `${sound} svg`))[0].contrast > 4.5);
    assert.ok((await tab.picture(sound)) !== on);

    await tab.fakeClick("End the round");
    assert.deepEqual(await words(tab, ".measure li"), ["You 36.2 cm", "Margot 74.1 cm"]);
    assert.deepEqual(await words(tab, ".history li"), ["You +1"]);
  }));

  test(`in a ${theme} theme, everything on each screen shows`, inTheme(async (tab) => {
    for (const [width, height] of [[960, 720], [390, 664]]) {
      await tab.resize(width, height);
      for (const saved of [holding(0), holding(5), holding(8, 3)]) {
        await tab.open(saved);
        await expectAllToShow(tab, ".game");
      }

      for (const [opener, closer] of [["Help", "Back to the yard"], ["New match", "Cancel"]]) {
        await tab.fakeClick(opener);
        await expectAllToShow(tab, "dialog");
        await tab.fakeClick(closer);
      }

      await tab.fakeClick("See the yard");
      await expectAllToShow(tab, ".finale");
    }
  }));

  test(`a ${theme} theme names the neighbor on a round that she took`, inTheme(async (tab) => {
    const throws = [...holding(4).throws, holding(6).throws[5]];
    await tab.open({ ...holding(4), throws, endings: [5] });
    assert.deepEqual(await words(tab, ".measure li"), ["Margot 21.8 cm", "You 36.2 cm"]);
    assert.deepEqual(await words(tab, ".history li"), ["Margot +1"]);
  }));
}
