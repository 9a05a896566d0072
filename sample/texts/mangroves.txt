Mangroves

Mangroves are trees that grow along the coast. Most plants cannot survive in
sea water, but a mangrove thrives there. Its tangled roots absorb the waves
and protect the coast from floods. The roots shelter crabs as well as young
fish. When people lose their mangroves, storms erode the soil.
