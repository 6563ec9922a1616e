#!/usr/bin/env node
// After the browser's graphics restart, the page looks as it would have, with nothing from the player.
import assert from "node:assert/strict";
import { test } from "node:test";
import { setTimeout as sleep } from "node:timers/promises";
import { holding, withTab } from "./chromium.mjs";

// These keep the canvases on a GPU that's drawn in software, however often it crashes.
const onGpu = [
  "--enable-gpu",
  "--use-gl=angle",
  "--use-angle=swiftshader",
  "--enable-unsafe-swiftshader",
  "--enable-gpu-rasterization",
  "--ignore-gpu-blocklist",
  "--disable-gpu-process-crash-limit",
];

// This returns two seconds after the canvas has come back, and fails if that was never lost.
async function restartGraphics(tab) {
  await tab.run(() => {
    window.isRestored = false;
    document.querySelector("canvas").oncontextrestored = () => (window.isRestored = true);
  });
  await tab.browser("Browser.crashGpuProcess");
  await tab.until(() => window.isRestored);
  await sleep(2000);
}

test("the yard comes back as it was", () =>
  withTab(onGpu, async (tab) => {
    await tab.open(holding(5));
    const before = await tab.picture("main");
    await restartGraphics(tab);
    assert.ok((await tab.picture("main")) === before, "the yard has changed");
  }));
