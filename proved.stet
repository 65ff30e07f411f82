// There's nothing to read here, so go to promises/streams.stet. Stet looks for a file of this name,
// and without it an importer's `stet prove deps` would leave those promises out.
import ./promises/streams
