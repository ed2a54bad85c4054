# The Vanishing Forecaster

A forecasting contest for three to six players, served over TCP. SPEC.md describes it.
