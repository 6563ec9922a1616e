// A restart of the browser's graphics leaves a canvas blank, so it has to be painted again.
import browser

// How many times a canvas that's being watched has come back blank.
pub var restarts = 0

pub fn watch(canvas: HTMLCanvasElement) { canvas.on_contextrestored(_ => @restarts += 1) }
