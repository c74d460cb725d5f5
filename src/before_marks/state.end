
559898963 8916 21 2 4410
