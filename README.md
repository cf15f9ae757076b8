# Quarry Noise Diary

An HTTP service that books a quarry's noisy machines by adding up what each neighboring home would
hear over the whole day.
