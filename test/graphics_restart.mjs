#!/usr/bin/env node
// After the browser's graphics restart, the page looks as it would have, with nothing from the player.
import assert from "node:assert/strict";
import { test } from "node:test";
import { setTimeout as sleep } from "node:timers/promises";
import { holding, withTab } from "./chromium.mjs";

// These keep the canvases on a GPU that's drawn in software, however often it crashes.
const onGpu = [
  "--enable-gpu",
  "--use-gl=angle",
  "--use-angle=swiftshader",
  "--enable-unsafe-swiftshader",
  "--enable-gpu-rasterization",
  "--ignore-gpu-blocklist",
  "--disable-gpu-process-crash-limit",
];

// This returns two seconds after the canvas has come back, and fails if that was never lost.
async function restartGraphics(tab) {
  await tab.run(() => {
    window.isRestored = false;
    document.querySelector("canvas").oncontextrestored = () => (window.isRestored = true);
  });
  await tab.browser("Browser.crashGpuProcess");
  await tab.until(() => window.isRestored);
  await sleep(2000);
}

// Does something after the canvas has been lost, and before it's back.
function whileLost(tab, label) {
  return tab.run((name) => {
    document.querySelector("canvas").oncontextlost = () => buttonNamed(name).click();
  }, label);
}

function slide(tab, selector, value) {
  return tab.run((wanted, to) => {
    const slider = document.querySelector(wanted);
    slider.value = to;
    slider.dispatchEvent(new Event("input", { bubbles: true }));
  }, selector, value);
}

// The bytes of the next file that the page offers, once `steps` have asked for it.
async function download(tab, steps) {
  await tab.browser("Browser.setDownloadBehavior", { behavior: "deny" });
  await tab.run(() => {
    window.offered = null;
    window.addressOf ??= URL.createObjectURL;
    URL.createObjectURL = (file) => window.addressOf((window.offered = file));
  });
  await steps();
  await tab.until(() => window.offered !== null);
  return tab.run(async () => new Uint8Array(await window.offered.arrayBuffer()).toBase64());
}

// Chromium's shadows and rounded corners vary a shade by themselves, so Walk up is kept out of this.
async function yard(tab, share) {
  await tab.run(() => document.querySelector(".walk")?.style.setProperty("visibility", "hidden"));
  return tab.picture("#yard", share);
}

// A failure of assert.equal would print both pictures.
function expectSame(now, before) {
  assert.ok(now === before, "the pictures differ");
}

test("the yard and the aim come back as they were, after each restart", () =>
  withTab(onGpu, async (tab) => {
    await tab.open(holding(5));
    await slide(tab, "[aria-label=Direction]", -9);
    const words = () => tab.run(() => document.querySelector("main").innerText);
    const [before, said] = [await yard(tab), await words()];
    for (let i = 0; i < 2; i++) {
      await restartGraphics(tab);
      expectSame(await yard(tab), before);
      assert.equal(await words(), said);
    }
  }));

test("in the middle of a throw, the yard comes back, and gets all of that throw's dents", () =>
  withTab(onGpu, async (tab) => {
    await tab.open(holding(5));
    const leftOfTheThrow = 0.4;
    const before = await yard(tab, leftOfTheThrow);
    await whileLost(tab, "Throw");
    await restartGraphics(tab);
    expectSame(await yard(tab, leftOfTheThrow), before);

    await tab.until(() => !document.querySelector(".throw").disabled);
    const after = await yard(tab);
    await tab.load();
    expectSame(after, await yard(tab));
  }));

test("the closing picture comes back with the sun where it was, and saves as it would have", () =>
  withTab(onGpu, async (tab) => {
    await tab.open(holding(8, 3));
    await tab.fakeClick("See the yard");
    await slide(tab, "[type=range]", 90);
    const save = () => download(tab, () => tab.fakeClick("Save the picture"));
    const [before, saved] = [await tab.picture("#print"), await save()];

    await restartGraphics(tab);
    expectSame(await tab.picture("#print"), before);
    expectSame(await save(), saved);

    await whileLost(tab, "Save the picture");
    expectSame(await download(tab, () => restartGraphics(tab)), saved);
    expectSame(await tab.picture("#print"), before);
  }));

test("a screen that's opened while the graphics are down is whole too", () =>
  withTab(onGpu, async (tab) => {
    await tab.open(holding(8, 3));
    await tab.fakeClick("See the yard");
    const usual = await tab.picture("#print");

    await tab.load();
    await whileLost(tab, "See the yard");
    await tab.browser("Browser.crashGpuProcess");
    await tab.until(() => document.querySelector("#print") !== null);
    await sleep(2000);
    expectSame(await tab.picture("#print"), usual);
  }));
