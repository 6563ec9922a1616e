#!/usr/bin/env node
// In New match, just one neighbor looks chosen, and that's whom Start gives. This goes by the
// screen's pixels, since the browser draws rings of its own.
import assert from "node:assert/strict";
import { test } from "node:test";
import { holding, withTab } from "./chromium.mjs";

const neighbors = ["Lucien", "Margot", "Odile"];
const buttons = [...neighbors, "First to 3", "First to 7", "First to 13", "Cancel", "Start"];

const against = (name, goal = 7) => ({ seed: 7, tossed_rounds: 0, opponent: name.toLowerCase(), goal });

// How each of the dialog's buttons is drawn, apart from what's on it: a line of pixels down across
// its lower edge. `inside` has its fill and border, and `outside` any ring, and then the dialog.
async function edges(tab) {
  await tab.until(() => document.querySelector("dialog[open]") !== null);
  const found = await tab.run(async (png) => {
    const pen = await decoded(png);
    const frame = document.querySelector("dialog").getBoundingClientRect();
    return [...document.querySelectorAll("dialog button")].map((button) => {
      const { left, width, bottom } = button.getBoundingClientRect();
      const [x, y] = [left + width / 2 - frame.x, Math.round(bottom) - Math.ceil(frame.y)];
      const line = (from, count) =>
        Array.from({ length: count }, (_, i) => [...pen.getImageData(x, y + from + i, 1, 1).data]);
      return { inside: line(-3, 3), outside: line(0, 5) };
    });
  }, await tab.picture("dialog"));
  assert.equal(found.length, buttons.length);
  return Object.fromEntries(buttons.map((name, i) => [name, found[i]]));
}

const hasRing = ({ outside }) => new Set(outside.map(String)).size > 1;

// The other two have to be drawn alike, to within `shade` steps of 255.
async function expectOnly(tab, chosen, shade = 0) {
  const drawn = await edges(tab);
  assert.deepEqual(neighbors.filter((name) => hasRing(drawn[name])), [chosen]);
  const others = neighbors.filter((name) => name !== chosen);
  const [one, other] = others.map((name) => Object.values(drawn[name]).flat(2));
  const difference = Math.max(...one.map((part, i) => Math.abs(part - other[i])));
  assert.ok(difference <= shade, `${others.join(" and ")} are drawn ${difference} steps apart`);
}

async function expectMatch(tab, name, goal) {
  await tab.until(() => document.querySelector("dialog") === null);
  const shown = await tab.run(() =>
    [".neighbor h2", ".progress"].map((part) => document.querySelector(part).textContent),
  );
  assert.deepEqual(shown, [name, `Round 1 · first to ${goal}`]);
}

function focused(tab) {
  return tab.run(() => {
    const button = document.querySelector("button:focus");
    return button && nameOf(button);
  });
}

async function pressByKey(tab, name) {
  for (let tabs = 0; (await focused(tab)) !== name; tabs++) {
    assert.ok(tabs < 30, `Tab never reaches ${name}`);
    await tab.press("Tab");
  }

  await tab.press("Space");
}

const presses = {
  click: (tab, name) => tab.realClick(name),
  tap: (tab, name) => tab.tap(name),
  key: pressByKey,
};

const themes = {
  "the usual theme": {},
  "a light high-contrast theme": { "forced-colors": "active", "prefers-color-scheme": "light" },
  "a dark high-contrast theme": { "forced-colors": "active", "prefers-color-scheme": "dark" },
};

test("a click or tap on New match rings only Margot, and Start gives her", () =>
  withTab([], async (tab) => {
    for (const [width, height, how] of [[1280, 800, "click"], [390, 664, "tap"], [844, 390, "tap"]]) {
      await tab.resize(width, height);
      await tab.setTouch(how === "tap");
      await tab.open(against("Margot"));
      await presses[how](tab, "New match");
      await expectOnly(tab, "Margot");
      await presses[how](tab, "Start");
      await expectMatch(tab, "Margot", 7);
    }
  }));

test("against Odile only she has a ring, until Lucien is clicked", () =>
  withTab([], async (tab) => {
    await tab.open(against("Odile", 13));
    await tab.realClick("Sound");
    await tab.realClick("New match");
    await expectOnly(tab, "Odile");
    await tab.realClick("Lucien");
    await expectOnly(tab, "Lucien");
    await tab.realClick("Start");
    await expectMatch(tab, "Lucien", 13);
  }));

test("a key that was used before the click rings nobody else", () =>
  withTab([], async (tab) => {
    for (const [clicked, key] of [["yard", "ArrowLeft"], ["Help", "Escape"]]) {
      await tab.open(against("Margot"));
      await tab.realClick(clicked);
      await tab.press(key);
      await tab.realClick("New match");
      await expectOnly(tab, "Margot");
    }
  }));

test("Play again rings only Margot, by clicks and by keys", () =>
  withTab([], async (tab) => {
    for (const press of [presses.click, presses.key]) {
      await tab.open(holding(8, 3));
      await press(tab, "See the yard");
      await press(tab, "Play again");
      await expectOnly(tab, "Margot");
    }
  }));

for (const [theme, media] of Object.entries(themes)) {
  test(`in ${theme}, a click rings only Margot, and so does a key, until Tab shows the focus`, () =>
    withTab([], async (tab) => {
      await tab.setMedia(media);
      await tab.open(against("Margot"));
      await tab.realClick("New match");
      await expectOnly(tab, "Margot");

      await tab.load();
      await pressByKey(tab, "New match");
      await expectOnly(tab, "Margot");
      const atRest = await edges(tab);
      for (const [shift, stops] of [[false, buttons], [true, buttons.toReversed().slice(1)]]) {
        for (const name of stops) {
          await tab.press("Tab", { shift });
          assert.equal(await focused(tab), name);
          assert.notDeepEqual((await edges(tab))[name], atRest[name], `no focus shows on ${name}`);
        }
      }

      await pressByKey(tab, "Odile");
      await pressByKey(tab, "Start");
      await expectMatch(tab, "Odile", 7);
    }));

  test(`in ${theme}, however the dialog opens, the one who looks chosen is whom Start gives`, () =>
    withTab([], async (tab) => {
      await tab.setMedia(media);
      await tab.resize(390, 664);
      for (const [i, [how, press]] of Object.entries(presses).entries()) {
        await tab.setTouch(how === "tap");
        // Over the three themes, each neighbor meets each kind of press.
        const name = neighbors[(i + Object.keys(themes).indexOf(theme)) % neighbors.length];
        for (const way of [["New match"], ["See the yard", "Play again"]]) {
          await tab.open({ ...against(name), ...holding(8, 3) });
          for (const button of way) await press(tab, button);
          await expectOnly(tab, name);
          await press(tab, "Start");
          await expectMatch(tab, name, 3);
        }
      }
    }));

  test(`in ${theme}, neither a resting pointer nor an earlier focus makes another look chosen`, () =>
    withTab([], async (tab) => {
      await tab.setMedia(media);
      for (const name of neighbors) {
        await tab.open(against("Margot"));
        await pressByKey(tab, "New match");
        await tab.pointAt(await tab.middleOf(name));
        await tab.press("Escape");
        await pressByKey(tab, "New match");
        // The usual theme shades any button that's under the pointer, by less than this.
        await expectOnly(tab, "Margot", 8);
      }

      for (const how of ["click", "tap"]) {
        await tab.setTouch(how === "tap");
        for (const name of neighbors) {
          await tab.press("Tab");
          await presses[how](tab, name);
          await expectOnly(tab, name);
        }
      }
    }));
}
