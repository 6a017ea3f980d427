
4017169959 3855 18 2 2684
