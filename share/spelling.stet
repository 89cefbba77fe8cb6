// How people write a container's number. The gate and every search go by this.

// A number is saved without the spaces and hyphens that people put in it.
pub fn without_gaps(written: Str) -> Text { written.replace(" ", "").replace("-", "") }

expect without_gaps("CSQU 305438 - 3") == "CSQU3054383"
